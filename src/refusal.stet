// Why a request was refused. The client gets "ERR" and the case's name.
pub type Refusal =
  | unknown  // There's no such command on this port.
  | args     // An argument is missing, extra, malformed or out of range.
  | address  // There's no such pump, or the command doesn't take that kind of address.
