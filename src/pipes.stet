// One fuel's tank, the pipe that takes it to every pump, and that pipe's leak test.
//
// Once the forecourt has been idle for a while, the pipe is sealed under pressure. If the pressure
// sags too far, the pipe has failed, and it's shut until it passes.
import server/store
import ./fuels { Pressure }
import ./ticks { ticks_per_minute, ticks_per_second }

// In millilitres, up to a tank of 100,000 L.
pub type Stock = Int where 0 <= it <= 100_000_000

// In millilitres a minute.
pub type Leak = Int where 0 <= it <= 100_000

// The valves' total opening that halves a pipe's pressure. It's ten of them, wide open.
const halving_opening = 10_000

const idle_ticks = 10 * ticks_per_second  // before a test
const test_ticks = 6 * ticks_per_second

const sag_per_millilitre = 5  // the pressure that a sealed pipe loses
const failing_sag = 95        // That takes 190 mL a minute, or about 3 US gallons an hour.
const least_test_pressure = 100

type TickCount = Int where 0 <= it <= idle_ticks

// `done` lasts until the next customer, or the next change to the tank or the pipe.
type Watch = waiting(TickCount) | testing(TickCount) | done

pub type Verdict = untested | passed | failed

pub type Pipe {
  pub readonly stock: Stock = 20_000_000,
  pub readonly head: Pressure = 300,  // what the tank's own pump gives when nobody is drawing
  pub readonly pressure: Pressure = 300,
  pub readonly leak: Leak = 0,
  pub readonly seeped: Size = 0,  // what has leaked short of a whole millilitre, in 600ths
  watch: Watch = :waiting(0),
  pub readonly verdict: Verdict = :untested,
}
  claim if @watch is :testing(_) { @head >= least_test_pressure }
  claim @seeped < ticks_per_minute
  claim every method except [watch_for_leaks] { @verdict == old @verdict }

pub Pipe is store.Row

pub fn Pipe.new() -> Pipe { Pipe {} }

pub fn Pipe.is_testing(self) -> Bool { @watch is :testing(_) }
pub fn Pipe.is_shut(self) -> Bool { @verdict is :failed }

// The ticks that have counted toward a leak test, which runs from 100 of them until 160.
pub spec fn Pipe.idle_time(self) -> Int {
  claim @is_testing() == (100 <= result < 160)

  match @watch {
    :waiting(ticks) => min(ticks, 99)
    :testing(ticks) => 100 + min(ticks, 59)
    :done => 160
  }
}

// **The schedule.** While everyone is idle, a pipe is tested from the 10th second to the 16th, if
// it can be. That fails just the leaks that it should, and takes no fuel.
pub spec fn stood_idle(before: Pipe, after: Pipe, ticks: Int) -> Bool {
  reached = before.idle_time() + ticks
  can_test = before.is_testing() or (before.stock > 0 and before.head >= 100)
  has_tested = can_test and before.idle_time() < 160 <= reached
  finding: Verdict = if before.leak >= 190 { :failed } else { :passed }

  after.idle_time() == (if can_test or reached < 100 { min(reached, 160) } else { 160 })
    and after.verdict == (if has_tested { finding } else { before.verdict })
    and after.stock == before.stock
    and after.head == before.head
    and after.leak == before.leak
}

// ## The world
// A test that ran on across one of these changes would have had two different pipes.

pub fn Pipe.set_stock(edit self, stock: Stock) {
  @postpone_test()
  @stock = stock
}

pub fn Pipe.set_head(edit self, head: Pressure) {
  @postpone_test()
  @head = head
}

pub fn Pipe.set_leak(edit self, leak: Leak) {
  @postpone_test()
  @leak = leak
}

// Abandons a running test, and starts the wait for the next one over.
pub fn Pipe.postpone_test(edit self) { @watch = :waiting(0) }

// ## Each tick

pub fn Pipe.watch_for_leaks(edit self, is_everyone_idle: Bool) {
  claim if not is_everyone_idle { not @is_testing() }

  // **The verdict.** Only a whole test changes it, and that fails just the leaks that it should.
  spec is_test_over = is_everyone_idle and old @watch is :testing(ticks) and ticks >= 59

  claim @verdict
    == if not is_test_over { old @verdict } else if @leak >= 190 { :failed } else { :passed }

  @watch = match @watch {
    _ if not is_everyone_idle => :waiting(0)
    :waiting(ticks) if ticks + 1 < idle_ticks => :waiting(ticks + 1)
    // A pipe that can't be brought up to pressure would pass with any leak.
    :waiting(_) => if @stock > 0 and @head >= least_test_pressure { :testing(0) } else { :done }
    :testing(ticks) if ticks + 1 < test_ticks => :testing(ticks + 1)
    :testing(_) => {
      @verdict = if @sag_after(test_ticks) >= failing_sag { :failed } else { :passed }
      :done
    }
    :done => :done
  }
}

fn Pipe.sag_after(self, ticks: TickCount) -> Int {
  min(@head, @leak * ticks * sag_per_millilitre / ticks_per_minute)
}

// Sets the pressure for a tick in which the valves on this pipe are open by this much in all. While
// any is open, the tank's pump feeds the leak too.
pub fn Pipe.settle(edit self, total_opening: Size) {
  if total_opening > 0 { @seep() }
  @pressure = if @watch is :testing(ticks) {
    @head - @sag_after(ticks)
  } else if @stock == 0 or @is_shut() {
    0
  } else {
    @head * halving_opening / (halving_opening + total_opening)
  }
}

// What the leak takes from the tank in a tick, if it's fed.
pub spec fn Pipe.seepage(self) -> Int { min(@stock, (@seeped + @leak) / 600) }

fn Pipe.seep(edit self) {
  @seeped += @leak
  @stock -= min(@stock, @seeped / ticks_per_minute)
  @seeped %= ticks_per_minute
}

pub fn Pipe.draw(edit self, volume: Int) {
  proved require 0 <= volume <= @stock

  // **Leaks.** No pump draws on a pipe that has failed its test.
  proved require volume == 0 or not @is_shut()

  @stock -= volume
}
