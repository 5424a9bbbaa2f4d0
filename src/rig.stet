// The test rig's commands, which play the customers and the world. README.md lists them.
import ./blender { Notch }
import ./commands
import ./forecourts { Forecourt }
import ./fuels { Fuel, Pressure }
import ./pipes { Leak, Stock }
import ./refusal { Refusal }
import ./ticks { tick_ms }
import ./wire { Request }

// Other clients wait while time is advanced, so one request may only do so much.
const max_advance = 1h

// Whether it's a command that can change the forecourt, as all of the rig's can.
pub fn is_change(command: Str) -> Bool {
  command is "LIFT" | "SQUEEZE" | "RELEASE" | "HANG" | "STOCK" | "PRESSURE" | "LEAK" | "ADVANCE"
}

pub fn run(edit forecourt: Forecourt, request: Request) {
  claim if succeeds {
    commands.obeyed(request, old forecourt, forecourt)
  } else {
    forecourt == old forecourt
  }

  claim if succeeds { commands.rig_was_heard(request, forecourt) }
  claim if commands.is_register_work(request) { fails }
  claim if succeeds { is_change(request.command) }

  match request.command {
    "LIFT" => {
      grade = wire.grade(request.one_argument())
      forecourt.lift(request.pump(), grade)
    }
    "SQUEEZE" => {
      notch = Notch.of(wire.number(request.one_argument())) else fail Refusal.args
      forecourt.pump(request.pump()).set_trigger(notch)
    }
    "RELEASE" => {
      request.no_arguments()
      forecourt.pump(request.pump()).set_trigger(none)
    }
    "HANG" => {
      request.no_arguments()
      forecourt.pump(request.pump()).hang_up()
    }
    "STOCK" => {
      (fuel, number) = pipe_setting(request)
      forecourt.supply.pipe(fuel).set_stock(Stock.of(number) else fail Refusal.args)
    }
    "PRESSURE" => {
      (fuel, number) = pipe_setting(request)
      forecourt.supply.pipe(fuel).set_head(Pressure.of(number) else fail Refusal.args)
    }
    "LEAK" => {
      (fuel, number) = pipe_setting(request)
      forecourt.supply.pipe(fuel).set_leak(Leak.of(number) else fail Refusal.args)
    }
    "ADVANCE" => {
      request.no_pump()
      ms = wire.number(request.one_argument())
      if ms > max_advance.ms() or ms % tick_ms != 0 { fail Refusal.args }
      forecourt.advance(ms / tick_ms)
    }
    else => fail Refusal.unknown
  }
}

fn pipe_setting(request: Request) -> (Fuel, Int) {
  request.no_pump()
  (name, digits) = request.two_arguments()
  (wire.fuel(name), wire.number(digits))
}
