// A pump's two valves, and the controller that sets them. Time passes in ticks of 100 ms, and a
// flow is in millilitres a tick.
//
// At each tick the controller chooses a dose of each fuel, and opens each valve far enough to pass
// its dose at the pressure that it last read. A valve shuts once its meter has counted the dose,
// so it never passes more. But it passes less if the pressure has fallen meanwhile, and the next
// doses have to make that up.
import ./fuels { Grade, Mix, Pressure, Pressures, Volume }
import ./sales { Sale }

// How far the trigger is squeezed.
pub type Notch = Int where 1 <= it <= 3

const flow_per_notch = 22  // So full flow is 39.6 L/min.
const slow_flow = 6        // 3.6 L/min, below which the controller doesn't throttle.

// Near its limit or its preset, a sale is slowed so that what's left would take this long.
const landing_ticks = 20

const wide_open = 1_000
const pressure_per_flow = 3  // across a valve that's wide open

pub type Opening = Int where 0 <= it <= wide_open
pub data Valves { low: Opening = 0, high: Opening = 0 }

// Returns how far the controller opens the valves for the next tick.
pub fn valves(sale: Sale, notch: Notch, last_read: Pressures) -> Valves {
  valves_for(dose(sale, notch, last_read), last_read)
}

fn valves_for(wanted: Mix, last_read: Pressures) -> Valves {
  Valves {
    low: opening_for(wanted.low, last_read.low),
    high: opening_for(wanted.high, last_read.high),
  }
}

// Returns what passes the valves in that tick, given the pressures that it really has.
pub fn flow(sale: Sale, notch: Notch, last_read: Pressures, actual: Pressures) -> Mix {
  claim result.volume() <= sale.room()

  // It never stalls short of the limit while the pressures are steady and either of its fuels can
  // flow.
  claim if sale.room() > 0 and actual.can_feed(sale.grade) and actual == last_read {
    result.volume() > 0
  }

  // **The landing.** A tick that has any of the last 120 mL is no faster than 3.6 L/min.
  claim if sale.room() - result.volume() < 120 { result.volume() <= 6 }

  // A grade that isn't a blend draws on one pipe alone.
  claim if sale.grade is :regular { result.high == 0 }
  claim if sale.grade is :premium { result.low == 0 }

  wanted = dose(sale, notch, last_read)
  open = valves_for(wanted, last_read)
  low = min(wanted.low, flow_through(open.low, actual.low))
  high = min(wanted.high, flow_through(open.high, actual.high))

  // A dose may include a spare millilitre, and both valves shut at the limit.
  Mix { low, high: min(high, sale.room() - low) }
}

fn dose(sale: Sale, notch: Notch, last_read: Pressures) -> Mix {
  throttled = min(sale.room() / landing_ticks, fastest_on_ratio(sale.grade, last_read))
  total = min(sale.room(), min(notch * flow_per_notch, max(throttled, slow_flow)))

  // Aim for the ratio of the whole sale, and not of this dose, so that earlier errors are undone.
  thirds = sale.grade.high_thirds
  on_ratio = (thirds * (sale.volume() + total) + 1) / 3 - sale.fuel.high

  // A valve can be trimmed to half of its share, and no further. So if the other fuel all but
  // stops, the blend drifts, and the sale soon ends instead of dripping forever.
  least_high = total * thirds / 6
  least_low = total * (3 - thirds) / 6
  high = on_ratio.clamp(least_high, total - least_low)
  low = total - high

  // Half a share of the last few millilitres rounds to nothing. So if a blend's other pipe is dead,
  // add a spare millilitre. The dead pipe keeps its dose: if its valve shut, its pressure could
  // recover at every other tick, and the two valves would take turns at passing nothing.
  if total > 0 and sale.grade.is_blend() {
    if high == 0 and is_dead(last_read.low) { return Mix { low, high: 1 } }
    if low == 0 and is_dead(last_read.high) { return Mix { low: 1, high } }
  }

  Mix { low, high }
}

fn is_dead(pressure: Pressure) -> Bool { flow_through(wide_open, pressure) == 0 }

// Returns the highest flow at which each pipe can still supply its share.
fn fastest_on_ratio(grade: Grade, pressures: Pressures) -> Int {
  low = flow_through(wide_open, pressures.low)
  high = flow_through(wide_open, pressures.high)
  match grade.high_thirds {
    0 => low
    3 => high
    thirds => min(3 * low / (3 - thirds), 3 * high / thirds)
  }
}

fn opening_for(volume: Volume, pressure: Pressure) -> Opening {
  if volume == 0 { return 0 }
  if volume >= flow_through(wide_open, pressure) { return wide_open }
  (volume * pressure_per_flow * wide_open).ceil_div(pressure)
}

fn flow_through(opening: Opening, pressure: Pressure) -> Volume {
  opening * pressure / (pressure_per_flow * wide_open)
}
