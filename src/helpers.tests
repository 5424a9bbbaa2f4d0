// For the tests that work on a plain forecourt, with no server. The scenes' helpers are in scenes/.
import ./forecourts { Address, Forecourt }
import ./fuels { Grade }
import ./register
import ./wire

// Carries out a register's request. Returns the answer, or "ERR" and the reason.
pub fn ask(edit forecourt: Forecourt, line: Str) -> Text {
  {
    request = wire.split(line)
    register.query(forecourt, request) else register.run(edit forecourt, request)
  } catch e {
    "ERR {e.name}"
  }
}

// A customer lifts the nozzle, and squeezes the trigger all the way.
pub fn squeeze(edit forecourt: Forecourt, address: Address, grade: Grade) {
  forecourt.lift(address, grade)
  forecourt.pump(address).set_trigger(3)
}
