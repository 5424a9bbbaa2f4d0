// The whole forecourt as one plain value, and what happens to it as time passes.
import ./blender { Valves }
import ./changes { lost, meters, pump_ran, tests_are_postponed, time_passed, was_served }
import ./fuels { Fuel, Grade, Mix, Pressures }
import ./pipes { Pipe }
import ./pumps { Pump }

pub const pump_count = 32
pub type Address = Int where 1 <= it <= pump_count

pub data Supply { low: Pipe = Pipe(), high: Pipe = Pipe() }

pub data Forecourt { pumps: [Pump; pump_count] = [Pump(); pump_count], supply: Supply = Supply {} }

pub fn Forecourt.pump(self, address: Address) -> edit Pump { @pumps[address - 1] }

pub fn Supply.pipe(self, fuel: Fuel) -> edit Pipe {
  match fuel {
    :low => @low
    :high => @high
  }
}

// Why a grade is off sale at a pump.
pub type Obstacle =
  | leak   // A pipe that it needs has failed its leak test.
  | empty  // A tank that it needs is empty.
  | blend  // This pump failed to hold its blend.

// Returns none if the pump is selling that grade.
pub fn Supply.obstacle(self, pump: Pump, grade: Grade) -> Obstacle? {
  // **Unaffected grades.** A grade is off sale only for trouble with its own blend or its own
  // fuels.
  spec has_low = @low.stock > 0 and @low.verdict is not :failed
  spec has_high = @high.stock > 0 and @high.verdict is not :failed
  spec has_its_fuels = match grade {
    :regular => has_low
    :midgrade | :plus => has_low and has_high
    :premium => has_high
  }

  claim (result is none) == (has_its_fuels and not pump.is_locked(grade))

  if Fuel.all.any(fuel => grade.needs(fuel) and @pipe(fuel).is_shut()) { return :leak }
  if Fuel.all.any(fuel => grade.needs(fuel) and @pipe(fuel).stock == 0) { return :empty }
  if pump.is_locked(grade) { :blend } else { none }
}

// Returns whether a customer has chosen a grade that's on sale.
fn Supply.can_serve(self, pump: Pump) -> Bool {
  pump.nozzle is :lifted(grade, _) and @obstacle(pump, grade) is none
}

fn Supply.pressures(self) -> Pressures { Pressures { low: @low.pressure, high: @high.pressure } }

fn Supply.postpone_tests(edit self) {
  @low.postpone_test()
  @high.postpone_test()
}

fn Forecourt.is_everyone_idle(self) -> Bool { @pumps.all(pump => pump.nozzle is :hung) }

// The leak tests can't be left to the next tick, since the nozzle may be down again by then.
pub fn Forecourt.lift(edit self, address: Address, grade: Grade) {
  claim if succeeds { tests_are_postponed(@supply) }

  @pump(address).lift(grade)
  @supply.postpone_tests()
}

// As after a power cut, each running sale ends at what was last saved, and waits to be collected.
pub fn Forecourt.restart(edit self) {
  claim changes.restarted(old self, self)

  for edit pump in @pumps { pump.end_sale(:power) }

  // An earlier version could save a running test with a nozzle up.
  if not @is_everyone_idle() { @supply.postpone_tests() }
}

pub fn Forecourt.advance(edit self, ticks: Int) {
  claim time_passed(old self, self, max(ticks, 0))

  // **No stale prepayment.** A prepayment that has had its time isn't there for whoever comes next.
  claim every i in 0..pump_count {
    if old @pumps[i].phase is :authorized(authorization)
        and authorization.ticks_left is some(left)
        and left <= ticks {
      @pumps[i].phase is not :authorized(_)
    }
  }

  // In real time, a panic here would end the server. A lifetime total would have to pass 2^63.
  claim never panics except [pumps.Total.count]

  for done in 0..ticks {
    // The ticks so far make one spell of time, and the lemma joins the next tick to it.
    invariant time_passed(old self, self, done)

    spec earlier = self
    @tick()
    proof changes.spells_add_up(old self, earlier, self, done)
  }
}

// Each pump sets its valves by the pressures that it last read, all of those valves together
// decide the new pressures, and the fuel flows at those.
fn Forecourt.tick(edit self) {
  // **Leak tests.** None runs while anyone has a nozzle up. `time_passed` implies this too, but
  // it must always hold, so it's said here by itself, where no edit to that long rule can lose it.
  claim if any pump in old @pumps { pump.nozzle is not :hung } {
    not @supply.low.is_testing() and not @supply.high.is_testing()
  }

  claim time_passed(old self, self, 1)
  claim if @supply.pressures() == old @supply.pressures() {
    every i in 0..pump_count { was_served(old @pumps[i], @pumps[i], @supply) }
  }

  // A leak loses just a tick's worth while its fuel is being sold, and nothing if nobody wants any.
  claim every fuel: Fuel {
    (was, now) = ((old self).supply.pipe(fuel), @supply.pipe(fuel))
    loss = lost(old self, self, fuel)
    has_leaked = loss == was.seepage() and now.seeped == (was.seeped + was.leak) % 600
    has_held = loss == 0 and now.seeped == was.seeped
    if meters(self, fuel) != meters(old self, fuel) {
      has_leaked
    } else if any pump in old @pumps { pump.is_asking_for(fuel) } {
      has_leaked or has_held
    } else {
      has_held
    }
  }

  is_everyone_idle = @is_everyone_idle()
  @supply.low.watch_for_leaks(is_everyone_idle)
  @supply.high.watch_for_leaks(is_everyone_idle)

  last_read = @supply.pressures()
  (low_opening, high_opening) = @total_openings(last_read)
  @supply.low.settle(low_opening)
  @supply.high.settle(high_opening)

  spec settled = self
  for at, edit pump in @pumps {
    // A later pump only drains the tanks, so what was true of the earlier ones stays true.
    invariant every i in 0..at { pump_ran(settled.pumps[i], @pumps[i], @supply, 1) }

    // The pressures are fixed for the whole loop.
    invariant if settled.supply.pressures() == last_read {
      every i in 0..at { was_served(settled.pumps[i], @pumps[i], @supply) }
    }

    invariant lost(settled, self, :low) == 0 and lost(settled, self, :high) == 0
    invariant @supply.low.stock <= settled.supply.low.stock
      and @supply.high.stock <= settled.supply.high.stock
    invariant if low_opening == 0 { @supply.low.stock == settled.supply.low.stock }
    invariant if high_opening == 0 { @supply.high.stock == settled.supply.high.stock }

    @supply.serve(edit pump, last_read)
  }
}

// Returns how far all the valves on the low pipe are open together, and those on the high pipe.
fn Forecourt.total_openings(self, last_read: Pressures) -> (Size, Size) {
  claim if result.0 > 0 {
    any pump in @pumps { pump.is_asking_for(:low) }
  }

  claim if result.1 > 0 {
    any pump in @pumps { pump.is_asking_for(:high) }
  }

  claim every pump in @pumps {
    if @supply.can_serve(pump) {
      pump.valves(last_read).low <= result.0 and pump.valves(last_read).high <= result.1
    }
  }

  var low: Size = 0, high: Size = 0
  for pump in @pumps {
    if not @supply.can_serve(pump) { continue }
    valves = pump.valves(last_read)
    low += valves.low
    high += valves.high
  }

  (low, high)
}

fn Supply.serve(edit self, edit pump: Pump, last_read: Pressures) {
  claim pump_ran(old pump, pump, self, 1)
  claim if @pressures() == last_read { was_served(old pump, pump, self) }

  // A tank gives nothing to a pump that didn't count toward its pipe's opening.
  spec open = if (old self).can_serve(old pump) { (old pump).valves(last_read) } else { Valves {} }

  claim if open.low == 0 { @low.stock == old @low.stock }
  claim if open.high == 0 { @high.stock == old @high.stock }

  if @can_serve(pump) {
    drawn = pump.dispense(last_read, @pressures(), Mix { low: @low.stock, high: @high.stock })
    @low.draw(drawn.low)
    @high.draw(drawn.high)
  } else {
    pump.end_sale(:supply)
  }

  // This comes after the fuel, so that an authorization's last tick is in time.
  pump.count_down()
}
