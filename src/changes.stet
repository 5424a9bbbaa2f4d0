// How a forecourt may change. Each rule compares it before a change with how it is after. They're
// proved, and none of them runs.
import ./forecourts { Forecourt }
import ./fuels { Fuel }

// ## The tanks

// How much of a fuel is in all the sales that are running or held.
pub spec fn meters(forecourt: Forecourt, fuel: Fuel) -> Int {
  forecourt.pumps.sum(pump => pump.meter(fuel))
}

// What left a tank as time passed, and didn't go to any sale.
pub spec fn lost(before: Forecourt, after: Forecourt, fuel: Fuel) -> Int {
  fall = before.supply.pipe(fuel).stock - after.supply.pipe(fuel).stock
  fall - (meters(after, fuel) - meters(before, fuel))
}

// A tank falls by what the sales gained, and by no more besides than its leak could lose in that
// many ticks. A minute has 600 of them.
pub spec fn tank_adds_up(before: Forecourt, after: Forecourt, fuel: Fuel, ticks: Int) -> Bool {
  (was, now) = (before.supply.pipe(fuel), after.supply.pipe(fuel))
  loss = lost(before, after, fuel)
  now.leak == was.leak
    and 0 <= 600 * loss <= was.leak * ticks + was.seeped - now.seeped
    and (was.leak > 0 or loss == 0)
}
