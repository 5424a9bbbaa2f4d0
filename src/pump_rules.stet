// The rules that a pump is proved to keep. None of them runs. They're a part of pumps.stet so that
// they can read a pump's private fields.
part of pumps

// ## From an authorization to a finished sale

// **The authorization.** A sale begins only under an authorization that allows its grade, with its
// limit and preset, and the price that's posted then, less its discount. It keeps them, and never
// loses fuel or disappears before it's finished. This holds of every change but LIMIT, whose rule
// is `keeps_all_but_limit`.
pub spec fn continues_under_same_limit(before: Pump, after: Pump) -> Bool {
  match (before.phase, after.phase) {
    (:idle, :fueling(_) | :finished(_, _)) => false
    (:authorized(authorization), :authorized(later)) => only_aged(authorization, later)
    (:authorized(authorization), :fueling(sale) | :finished(sale, _)) =>
      begins_under(authorization, sale, before.prices[Int(sale.grade)])
    (:fueling(earlier), :fueling(sale) | :finished(sale, _)) => sale.limit == earlier.limit
      and sale.preset == earlier.preset
      and sale.price == earlier.price
      and sale.discount == earlier.discount
      and sale.grade == earlier.grade
      and sale.fuel.low >= earlier.fuel.low
      and sale.fuel.high >= earlier.fuel.high
    (:fueling(_), _) => false
    else => true
  }
}

spec fn begins_under(authorization: Authorization, sale: Sale, posted: Int) -> Bool {
  sale.limit == authorization.limit
    and sale.preset == authorization.preset
    and is_allowed(authorization, sale.grade)
    and is_priced(sale, posted, authorization)
}

// A sale shows what was really taken off, and only if it was given a discount.
spec fn is_priced(sale: Sale, posted: Int, authorization: Authorization) -> Bool {
  match (authorization.discount, sale.discount) {
    (none, none) => sale.price == posted
    (some(given), some(taken)) => taken == min(given, posted - 1) and sale.price + taken == posted
    else => false
  }
}

pub spec fn is_allowed(authorization: Authorization, grade: Grade) -> Bool {
  if authorization.grades is some(named) { named[Int(grade)] } else { true }
}

// **The landing.** A sale ends with `preset`, at exactly that volume, if that's less than its money
// buys. Otherwise it ends with `limit`, and costs exactly that.
pub spec fn has_landed(sale: Sale, ending: Ending) -> Bool {
  paid_for = money.volume_for(sale.limit, sale.price)
  if sale.preset is some(most) and most < paid_for {
    ending is :preset and sale.volume() == most
  } else {
    ending is :limit and sale.volume() == paid_for and sale.amount() == sale.limit
  }
}

// **The totals.** A sale is added to its grade's total as it finishes, and nothing else moves one.
pub spec fn totals_follow_sales(before: Pump, after: Pump) -> Bool {
  every grade: Grade {
    (was, now) = (before.totals[Int(grade)], after.totals[Int(grade)])
    if before.phase is not :finished(_, _)
        and after.phase is :finished(sale, _)
        and sale.grade == grade {
      now.sales == was.sales + 1
        and now.volume == was.volume + sale.volume()
        and now.amount == was.amount + sale.amount()
    } else {
      now == was
    }
  }
}

// ## An expiry

// **The expiry.** Each tick that gives no fuel comes off an authorization's time, whatever the
// customer is doing, and the last one withdraws it. Nothing else about the pump changes.
pub spec fn waited(before: Pump, after: Pump, ticks: Int) -> Bool {
  :authorized(authorization) = before.phase else return after == before
  left = authorization.ticks_left else return after == before
  (after.nozzle, after.prices, after.totals, after.locked)
      == (before.nozzle, before.prices, before.totals, before.locked)
    and match after.phase {
      :authorized(later) =>
        only_aged(authorization, later) and later.ticks_left == some(left - ticks)
      :idle => left <= ticks
      :fueling(_) | :finished(_, _) => false
    }
}

// An authorization never gains time, or loses its expiry, and keeps its other terms.
spec fn only_aged(earlier: Authorization, later: Authorization) -> Bool {
  later == Authorization { ..earlier, ticks_left: later.ticks_left }
    and match (earlier.ticks_left, later.ticks_left) {
      (none, none) => true
      (some(was), some(now)) => now <= was
      else => false
    }
}

// ## A new limit

// **A new limit.** It's the same authorization, or the same sale with the same fuel at the same
// price. The sale runs on if it has room for more, and has landed if it hasn't.
pub spec fn keeps_all_but_limit(before: Pump, after: Pump) -> Bool {
  match (before.phase, after.phase) {
    (:authorized(earlier), :authorized(later)) => later
      == Authorization { ..earlier, limit: later.limit }
    (:fueling(earlier), :fueling(sale)) => is_same_fill(earlier, sale) and sale.room() > 0
    (:fueling(earlier), :finished(sale, ending)) =>
      is_same_fill(earlier, sale) and has_landed(sale, ending)
    else => false
  }
}

spec fn is_same_fill(earlier: Sale, later: Sale) -> Bool {
  (later.grade, later.price, later.fuel, later.preset, later.discount)
    == (earlier.grade, earlier.price, earlier.fuel, earlier.preset, earlier.discount)
}

// The limit of its authorization, or of the sale that's running or held.
pub spec fn Pump.limit(self) -> Int? {
  match @phase {
    :idle => none
    :authorized(authorization) => authorization.limit
    :fueling(sale) | :finished(sale, _) => sale.limit
  }
}

// Whether it has an unused authorization, or a running sale with no more fuel than this limit buys.
pub spec fn Pump.can_take_limit(self, limit: Limit) -> Bool {
  match @phase {
    :authorized(_) => true
    :fueling(sale) => sale.volume() <= money.volume_for(limit, sale.price)
    :idle | :finished(_, _) => false
  }
}

// ## Fuel

// Whether a customer who has chosen this grade is entitled to more fuel.
pub spec fn is_owed(phase: Phase, grade: Grade) -> Bool {
  match phase {
    :authorized(authorization) => is_allowed(authorization, grade)
    :fueling(sale) => sale.room() > 0
    :idle | :finished(_, _) => false
  }
}

spec fn metered(phase: Phase) -> Mix {
  if phase is :fueling(sale) | :finished(sale, _) { sale.fuel } else { Mix {} }
}

// How much of a fuel is in the sale that's running or held.
pub spec fn Pump.meter(self, fuel: Fuel) -> Int { metered(@phase).part(fuel) }

// Whether a customer is squeezing for a grade that has this fuel, and is entitled to it.
pub spec fn Pump.is_asking_for(self, fuel: Fuel) -> Bool {
  @nozzle is :lifted(grade, some(_)) and grade.needs(fuel) and is_owed(@phase, grade)
}

// ## One tick of `dispense`, which draws `drawn` from the tanks

spec fn passes_no_shut_valve(open: Valves, drawn: Mix) -> Bool {
  (open.low != 0 or drawn.low == 0) and (open.high != 0 or drawn.high == 0)
}

// The sale gains just what was drawn.
spec fn meters_all_it_drew(before: Pump, after: Pump, drawn: Mix) -> Bool {
  if before.phase is not :finished(_, _) {
    metered(after.phase).low == metered(before.phase).low + drawn.low
      and metered(after.phase).high == metered(before.phase).high + drawn.high
  } else {
    drawn == Mix {}
  }
}

// Nobody gets fuel without squeezing the trigger, or gets a blend that has failed or a grade that's
// barred.
spec fn Pump.may_get_fuel(self) -> Bool {
  @nozzle is :lifted(grade, some(_)) and not @is_locked(grade) and is_owed(@phase, grade)
}

// A customer who is authorized and squeezing gets fuel at steady pressures, unless their blend has
// to be stopped. A fuel that isn't in their grade makes no difference.
spec fn Pump.must_get_fuel(self, pressures: Pressures, stock: Mix) -> Bool {
  @may_get_fuel()
    and @nozzle is :lifted(grade, _)
    and pressures.can_feed(grade)
    and (stock.low > 0 or grade is :premium)
    and (stock.high > 0 or grade is :regular)
}

// The last 120 mL come slowly, whatever the trigger says, even in a sale's first tick.
spec fn lands_gently(after: Pump, drawn: Mix) -> Bool {
  :fueling(sale) | :finished(sale, _) = after.phase else return true
  sale.room() >= 120 or drawn.volume() <= 6
}

// The price isn't fixed until fuel flows, and a sale that has no more room is over.
spec fn begins_and_ends_by_its_fuel(before: Pump, after: Pump, drawn: Mix) -> Bool {
  match after.phase {
    :fueling(sale) => (before.phase is not :authorized(_) or sale.volume() > 0)
      and (drawn.volume() == 0 or sale.room() > 0)
    :finished(sale, ending) if ending is :limit | :preset =>
      after.phase == before.phase or has_landed(sale, ending)
    else => true
  }
}

// **Failed blends.** A pump locks the blend that it had to stop, and no other grade.
spec fn locks_just_the_failed_blend(before: Pump, after: Pump) -> Bool {
  every grade: Grade {
    has_failed =
      after.phase != before.phase and after.phase is :finished(sale, :blend) and sale.grade == grade
    after.is_locked(grade) == (before.is_locked(grade) or has_failed)
      and (grade.is_blend() or not has_failed)
  }
}

// It stops a blend only if this tick's fuel would have taken it out of tolerance.
spec fn stops_blend_only_if_needed(
  before: Pump,
  after: Pump,
  last_read: Pressures,
  actual: Pressures,
  stock: Mix,
) -> Bool {
  if after.phase is :finished(sale, :blend) and after.phase != before.phase {
    before.nozzle is :lifted(_, some(notch))
      and not sale.can_take(blender.flow(sale, notch, last_read, actual).up_to(stock))
  } else {
    true
  }
}
