// How a forecourt may change. Each rule compares it before a change with how it is after. They're
// proved, and none of them runs.
import ./forecourts { Forecourt, Supply, pump_count }
import ./fuels { Fuel, Grade, Pressures }
import ./pipes { Pipe, stood_idle }
import ./pumps { Pump }

// ## Any change

pub spec fn keeps_rules(before: Forecourt, after: Forecourt) -> Bool {
  (tests_wait_for_customers(after) or not tests_wait_for_customers(before))
    and every i in 0..pump_count { keeps_sales(before.pumps[i], after.pumps[i]) }
}

// A sale continues under the same limit or gets just a new one, is counted once, and leaves a pump
// only as it was when it finished.
spec fn keeps_sales(before: Pump, after: Pump) -> Bool {
  (pumps.continues_under_same_limit(before, after) or pumps.keeps_all_but_limit(before, after))
    and pumps.totals_follow_sales(before, after)
    and (before.phase is not :finished(_, _) or after.phase == before.phase or after.phase is :idle)
}

// **Leak tests.** None runs while anyone has a nozzle up. A restart makes this true of any data.
pub spec fn tests_wait_for_customers(forecourt: Forecourt) -> Bool {
  not has_nozzle_up(forecourt) or tests_are_postponed(forecourt.supply)
}

// ## A restart

// It ends the running sales where they were, and keeps everything else.
pub spec fn restarted(before: Forecourt, after: Forecourt) -> Bool {
  tests_wait_for_customers(after)
    and (after.supply == before.supply or not tests_wait_for_customers(before))
    and is_same_pipe(before.supply.low, after.supply.low)
    and is_same_pipe(before.supply.high, after.supply.high)
    and every i in 0..pump_count { lost_power(before.pumps[i], after.pumps[i]) }
}

// This leaves out how far its leak test has got.
spec fn is_same_pipe(before: Pipe, after: Pipe) -> Bool {
  (after.stock, after.head, after.leak, after.seeped, after.verdict)
    == (before.stock, before.head, before.leak, before.seeped, before.verdict)
}

pub spec fn lost_power(before: Pump, after: Pump) -> Bool {
  :fueling(sale) = before.phase else return after == before
  after.phase == :finished(sale, :power)
    and after.nozzle is :spent
    and pumps.totals_follow_sales(before, after)
    and every grade: Grade {
      after.price(grade) == before.price(grade)
        and after.is_locked(grade) == before.is_locked(grade)
    }
}

// ## The tanks

// How much of a fuel is in all the sales that are running or held.
pub spec fn meters(forecourt: Forecourt, fuel: Fuel) -> Int {
  forecourt.pumps.sum(pump => pump.meter(fuel))
}

// What left a tank as time passed, and didn't go to any sale.
pub spec fn lost(before: Forecourt, after: Forecourt, fuel: Fuel) -> Int {
  fall = before.supply.pipe(fuel).stock - after.supply.pipe(fuel).stock
  fall - (meters(after, fuel) - meters(before, fuel))
}

// A tank falls by what the sales gained, and by no more besides than its leak could lose in that
// many ticks. A minute has 600 of them.
pub spec fn tank_adds_up(before: Forecourt, after: Forecourt, fuel: Fuel, ticks: Int) -> Bool {
  (was, now) = (before.supply.pipe(fuel), after.supply.pipe(fuel))
  loss = lost(before, after, fuel)
  now.leak == was.leak
    and 0 <= 600 * loss <= was.leak * ticks + was.seeped - now.seeped
    and (was.leak > 0 or loss == 0)
}

// ## As time passes

pub spec fn time_passed(before: Forecourt, after: Forecourt, ticks: Int) -> Bool {
  tank_adds_up(before, after, :low, ticks)
    and tank_adds_up(before, after, :high, ticks)
    and every i in 0..pump_count {
      pump_ran(before.pumps[i], after.pumps[i], after.supply, ticks)
    }
    and if has_nozzle_up(before) {
      only_drained(before.supply, after.supply)
        and if ticks > 0 {
          tests_are_postponed(after.supply)
        } else {
          after.supply == before.supply
        }
    } else {
      stood_idle(before.supply.low, after.supply.low, ticks)
        and stood_idle(before.supply.high, after.supply.high, ticks)
    }
}

// Neither pipe is being tested, and each has its whole wait ahead of it.
pub spec fn tests_are_postponed(supply: Supply) -> Bool {
  supply.low.idle_time() == 0 and supply.high.idle_time() == 0
}

pub spec fn has_nozzle_up(forecourt: Forecourt) -> Bool {
  any pump in forecourt.pumps { pump.nozzle is not :hung }
}

// No tank has risen, and no leak test has given a verdict.
pub spec fn only_drained(before: Supply, after: Supply) -> Bool {
  after.low.stock <= before.low.stock
    and after.high.stock <= before.high.stock
    and after.low.verdict == before.low.verdict
    and after.high.verdict == before.high.verdict
}

// Time fills the sale of a customer who is authorized, and may end it, or else runs down their
// authorization. It does nothing else to a pump. `supply` is as it is afterwards.
pub spec fn pump_ran(before: Pump, after: Pump, supply: Supply, ticks: Int) -> Bool {
  if before.phase is :idle | :finished(_, _) or before.nozzle is not :lifted(_, _) {
    return pumps.waited(before, after, ticks)
  }

  keeps_the_rest = every grade: Grade {
    has_failed = after.phase is :finished(sale, :blend) and sale.grade == grade
    after.price(grade) == before.price(grade)
      and after.is_locked(grade) == (before.is_locked(grade) or has_failed)
  }

  keeps_the_rest
    and pumps.continues_under_same_limit(before, after)
    and pumps.totals_follow_sales(before, after)
    and (before.nozzle is :lifted(_, some(_)) or meter_stood_still(before, after))
    // **Leaks.** A pipe that has failed its test gives no fuel.
    and (supply.low.verdict is not :failed or after.meter(:low) == before.meter(:low))
    and (supply.high.verdict is not :failed or after.meter(:high) == before.meter(:high))
    and match after.phase {
      :idle | :authorized(_) => pumps.waited(before, after, ticks)
      :fueling(_) => after.nozzle == before.nozzle
      :finished(sale, ending) => after.nozzle is :spent
        and before.nozzle is :lifted(grade, _)
        and sale.grade == grade
        and match ending {
          :limit | :preset => pumps.has_landed(sale, ending)
          :blend => sale.grade.is_blend()
          // **Unaffected sales.** Only trouble with its own grade ends one.
          :supply => supply.obstacle(after, sale.grade) is not none
          :hangup | :stop | :power => false
        }
    }
}

spec fn meter_stood_still(before: Pump, after: Pump) -> Bool {
  after.meter(:low) == before.meter(:low) and after.meter(:high) == before.meter(:high)
}

// **Unaffected grades.** In a tick of steady pressures, a customer who is authorized and squeezing
// gets fuel if their own grade is on sale and can flow, unless their blend has to be stopped.
pub spec fn was_served(before: Pump, after: Pump, supply: Supply) -> Bool {
  :lifted(grade, some(_)) = before.nozzle else return true
  can_flow = Pressures { low: supply.low.pressure, high: supply.high.pressure }.can_feed(grade)
  if pumps.is_owed(before.phase, grade) and can_flow and supply.obstacle(before, grade) is none {
    not meter_stood_still(before, after) or after.phase is :finished(_, :blend)
  } else {
    true
  }
}

// Two spells of time add up to one.
pub proof fn spells_add_up(first: Forecourt, middle: Forecourt, last: Forecourt, ticks: Int) {
  require ticks >= 0, time_passed(first, middle, ticks), time_passed(middle, last, 1)
  claim time_passed(first, last, ticks + 1)

  prove every i in 0..pump_count {
    pump_ran(first.pumps[i], last.pumps[i], last.supply, ticks + 1)
  } by {
    runs_add_up(first.pumps[i], middle.pumps[i], last.pumps[i], middle.supply, last.supply, ticks)
  }
}

proof fn runs_add_up(
  first: Pump,
  middle: Pump,
  last: Pump,
  earlier: Supply,
  later: Supply,
  ticks: Int,
) {
  require ticks >= 0, pump_ran(first, middle, earlier, ticks), pump_ran(middle, last, later, 1)
  require first.nozzle is :hung or only_drained(earlier, later)
  claim pump_ran(first, last, later, ticks + 1)
}
