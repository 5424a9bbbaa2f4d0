// Why a request was refused. The client gets "ERR" and the case's name.
pub type Refusal =
  | unknown    // There's no such command on this port.
  | args       // An argument is missing, extra, malformed or out of range.
  | address    // There's no such pump, or the command doesn't take that kind of address.
  | busy       // The pump already has an authorization or a sale.
  | collected  // That sale has been collected already.
  | nosale     // The pump hasn't finished a sale with that number, or has no limit to change.
  | finished   // The sale has ended, so it's too late to change its limit.
  | exceeded   // The sale already has more fuel than that limit buys.
  | lifted     // The nozzle is up already.
  | hung       // The nozzle is hung up.
