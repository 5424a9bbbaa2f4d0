// One dispenser, from an authorization to the collection of its sale. Other modules can't write its
// fields, so the claims on Pump cover everything that can happen to it. The spec functions that
// they call are in pump_rules.stet.
part pump_rules

import server/store
import ./authorizations { Authorization, TicksLeft }
import ./blender { Notch, Valves }
import ./fuels { Fuel, Grade, Mix, PerGrade, Pressures }
import ./money { Limit, Price }
import ./refusal { Refusal }
import ./sales { Sale }

// Why a sale ended.
pub type Ending =
  | limit   // It reached its limit, which LIMIT may have changed.
  | preset  // It reached its preset volume first.
  | hangup  // The customer hung up the nozzle.
  | stop    // The register stopped it.
  | blend   // Its blend couldn't be held within tolerance.
  | supply  // A tank that it needs ran dry.
  | power   // The server restarted.

pub type Phase = idle | authorized(Authorization) | fueling(Sale) | finished(Sale, Ending)

// A nozzle is spent from the end of its sale until it's hung up, so that the next customer's
// authorization can't run into this one's car.
pub type Nozzle = hung | lifted(grade: Grade, trigger: Notch?) | spent

// All the sales of one grade that a pump has ever finished.
pub data Total { sales: Int = 0, volume: Int = 0, amount: Int = 0 }

// It only adds, so that the claims against panics can allow its overflow and nothing else.
fn Total.count(edit self, volume: Int, amount: Int) {
  @sales += 1
  @volume += volume
  @amount += amount
}

pub type Pump {
  pub readonly phase: Phase = :idle,
  pub readonly nozzle: Nozzle = :hung,
  prices: PerGrade<Price> = [1599, 1699, 1799, 1899],
  totals: PerGrade<Total> = [Total {}; 4],
  locked: PerGrade<Bool> = [false; 4],  // the blends that it has failed to hold
}
  claim if @phase is :fueling(sale) { @nozzle is :lifted(grade, _) and grade == sale.grade }
  claim every method except [set_limit] { continues_under_same_limit(old self, self) }
  claim every method { totals_follow_sales(old self, self) }
  claim every method except [collect] {
    if old @phase is :finished(_, _) { @phase == old @phase }
  }
  claim every method except [dispense, unlock_blends] { @locked == old @locked }
  claim every method except [set_price] { @prices == old @prices }

  // Only `authorize` makes an authorization, and only `stop` or its expiry withdraws one.
  claim every method except [authorize, count_down, set_limit] {
    if old @phase is :idle or @phase is :authorized(_) { @phase == old @phase }
  }
  claim every method except [stop, count_down] {
    if old @phase is :authorized(_) { @phase is not :idle }
  }

  // The end of a sale spends its nozzle, until that's hung up.
  claim every method {
    if @phase is :finished(_, _) and @phase != old @phase { @nozzle is :spent | :hung }
  }
  claim every method except [hang_up] {
    if old @nozzle is :spent { @nozzle is :spent }
  }

pub Pump is store.Row

pub fn Pump.new() -> Pump {
  claim every grade: Grade {
    result.total(grade) == Total { sales: 0, volume: 0, amount: 0 }
  }

  Pump {}
}

pub fn Pump.price(self, grade: Grade) -> Price { @prices[Int(grade)] }
pub fn Pump.total(self, grade: Grade) -> Total { @totals[Int(grade)] }
pub fn Pump.is_locked(self, grade: Grade) -> Bool { @locked[Int(grade)] }

// Sales are numbered from 1, so this is also the number of the one that finished last.
pub fn Pump.finished_sales(self) -> Int {
  // A sale of any grade takes a new number, so an old COLLECT can't match it.
  claim result == Grade.all.sum(grade => @total(grade).sales)

  @totals.sum(total => total.sales)
}

// ## The end of a sale

// Ends the running sale, if there is one. Every sale ends here, and so is counted once.
pub fn Pump.end_sale(edit self, ending: Ending) {
  :fueling(sale) = @phase else return
  @totals[Int(sale.grade)].count(sale.volume(), sale.amount())
  @phase = :finished(sale, ending)
  @nozzle = :spent
}

// How a sale ends when it has no more room.
fn landing(sale: Sale) -> Ending {
  if sale.stops_at_preset() { :preset } else { :limit }
}

// ## The register

pub fn Pump.set_price(edit self, grade: Grade, price: Price) {
  claim every each: Grade {
    @price(each) == if each == grade { price } else { old @price(each) }
  }

  @prices[Int(grade)] = price
}

pub fn Pump.authorize(edit self, authorization: Authorization) {
  claim succeeds == (old @phase is :idle)
  claim if succeeds { @phase == :authorized(authorization) }

  if @phase is not :idle { fail Refusal.busy }
  @phase = :authorized(authorization)
}

// Changes the limit of an unused authorization or a running sale.
pub fn Pump.set_limit(edit self, limit: Limit) {
  claim succeeds == (old self).can_take_limit(limit)
  claim if succeeds {
    @limit() == some(limit) and keeps_all_but_limit(old self, self)
  } else {
    self == old self
  }

  // **A fair limit.** A customer never owes more than the new limit, or is turned away while it has
  // a cent to spare.
  claim if old @phase is :fueling(sale) and sale.amount() > limit { fails }
  claim if old @phase is :fueling(sale) and sale.amount() < limit { succeeds }

  match @phase {
    :idle => fail Refusal.nosale
    :authorized(authorization) => @phase = :authorized(Authorization { ..authorization, limit })
    :fueling(current) => {
      sale = current.with_limit(limit) else fail Refusal.exceeded
      @phase = :fueling(sale)

      // A tick only ends a sale that it gives fuel to, so a full one can't be left to that.
      if sale.room() == 0 { @end_sale(landing(sale)) }
    }
    :finished(_, _) => fail Refusal.finished
  }
}

// Withdraws an unused authorization, or ends a running sale.
pub fn Pump.stop(edit self) {
  claim @phase is :idle | :finished(_, _)

  if @phase is :authorized(_) { @phase = :idle } else { @end_sale(:stop) }
}

// Hands over the finished sale, and frees the pump for the next customer. The register names the
// sale, so that a repeated request can't take a later one.
pub fn Pump.collect(edit self, number: Int) -> (Sale, Ending) {
  claim succeeds == (old @phase is :finished(_, _) and number == old @finished_sales())
  claim if succeeds {
    old @phase == :finished(result.0, result.1) and @phase is :idle
  } else {
    @phase == old @phase
  }

  if @phase is :finished(sale, ending) and number == @finished_sales() {
    @phase = :idle
    return (sale, ending)
  }

  if 1 <= number <= @finished_sales() { fail Refusal.collected }
  fail Refusal.nosale
}

pub fn Pump.unlock_blends(edit self) {
  claim every grade: Grade { not @is_locked(grade) }

  @locked = [false; 4]
}

// ## The customer

pub fn Pump.lift(edit self, grade: Grade) {
  if @nozzle is not :hung { fail Refusal.lifted }
  @nozzle = :lifted(grade, none)
}

// With none, the trigger is released.
pub fn Pump.set_trigger(edit self, notch: Notch?) {
  match @nozzle {
    :hung => fail Refusal.hung
    :lifted(grade, _) => @nozzle = :lifted(grade, notch)
    :spent => {}
  }
}

// An authorization that hasn't been used stays, so the customer can choose another grade.
pub fn Pump.hang_up(edit self) {
  claim succeeds == (old @nozzle is not :hung)
  claim @nozzle is :hung and @phase is not :fueling(_)

  if @nozzle is :hung { fail Refusal.hung }
  @end_sale(:hangup)
  @nozzle = :hung
}

// ## Each tick

// Returns the sale that fuel would go to now, which is a new one if none has flowed yet.
fn Pump.demand(self) -> (Sale, Notch)? {
  :lifted(grade, some(notch)) = @nozzle else return none
  if @is_locked(grade) { return none }
  match @phase {
    :authorized(authorization) if authorization.allows(grade) =>
      (Sale(grade, @price(grade), authorization), notch)
    :fueling(sale) => (sale, notch)
    :idle | :authorized(_) | :finished(_, _) => none
  }
}

pub fn Pump.valves(self, last_read: Pressures) -> Valves {
  // A customer who may not have their grade opens no valve, and so lowers nobody's pressure.
  claim if not @is_asking_for(:low) { result.low == 0 }
  claim if not @is_asking_for(:high) { result.high == 0 }

  (sale, notch) = @demand() else return Valves {}
  blender.valves(sale, notch, last_read)
}

// Runs one tick, and returns what it drew from the tanks, which hold `stock`.
pub fn Pump.dispense(edit self, last_read: Pressures, actual: Pressures, stock: Mix) -> Mix {
  claim result.low <= stock.low and result.high <= stock.high
  claim passes_no_shut_valve((old self).valves(last_read), result)
  claim meters_all_it_drew(old self, self, result)
  claim if result.volume() > 0 { (old self).may_get_fuel() }
  claim if (old self).must_get_fuel(actual, stock) and actual == last_read {
    result.volume() > 0 or @phase is :finished(_, :blend)
  }

  claim lands_gently(self, result)
  claim begins_and_ends_by_its_fuel(old self, self, result)
  claim locks_just_the_failed_blend(old self, self)
  claim stops_blend_only_if_needed(old self, self, last_read, actual, stock)

  (current, notch) = @demand() else return Mix {}
  drawn = blender.flow(current, notch, last_read, actual).up_to(stock)
  if drawn.volume() == 0 { return drawn }

  var sale = current
  is_in_tolerance = sale.add(drawn)
  @phase = :fueling(sale)
  if not is_in_tolerance {
    @locked[Int(sale.grade)] = true
    @end_sale(:blend)
    return Mix {}
  }

  if sale.room() == 0 { @end_sale(landing(sale)) }

  drawn
}

// Takes a tick off an unused authorization's time, and withdraws it if that was the last.
pub fn Pump.count_down(edit self) {
  claim waited(old self, self, 1)

  :authorized(authorization) = @phase else return
  ticks = authorization.ticks_left else return
  @phase = match TicksLeft.of(ticks - 1) {
    some(left) => :authorized(Authorization { ..authorization, ticks_left: left })
    none => :idle
  }
}
