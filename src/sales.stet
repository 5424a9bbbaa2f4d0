// One customer's fuel, and what it costs. Other modules can't write a sale's fields.
import server/store
import ./authorizations { Authorization, Preset }
import ./fuels { Grade, Mix, Volume }
import ./money { Limit, Price }

// How far a blend's high-octane fuel may be from its exact share, in millilitres.
const tolerance = 25

// What a discount really took off a price, which it can't bring under 1.
pub type Reduction = Int where 0 <= it <= 9_998

pub type Sale {
  pub readonly grade: Grade,
  pub readonly price: Price,  // what's charged, after any discount
  pub readonly limit: Limit,
  pub readonly fuel: Mix = Mix {},
  pub readonly preset: Preset? = none,
  pub readonly discount: Reduction? = none,
}
  claim @fuel.volume() <= money.volume_for(@limit, @price)
  claim if @preset is some(most) { @fuel.volume() <= most }
  claim is_within_tolerance(@grade, @fuel)

pub Sale is store.Row

pub fn Sale.new(grade: Grade, posted: Price, authorization: Authorization) -> Sale {
  // **An honest discount.** A discount never raises the price, or takes off more than it says.
  claim posted - (authorization.discount else 0) <= result.price <= posted

  price = max(posted - (authorization.discount else 0), 1)
  discount: Reduction? = if authorization.discount is none { none } else { posted - price }
  Sale { grade, price, limit: authorization.limit, preset: authorization.preset, discount }
}

// Returns none if the sale already has more fuel than that limit buys.
pub fn Sale.with_limit(self, limit: Limit) -> Sale? {
  if @volume() > money.volume_for(limit, @price) { return none }
  Sale { ..self, limit }
}

pub fn Sale.volume(self) -> Int { @fuel.volume() }

// What the customer owes, in cents.
pub fn Sale.amount(self) -> Int {
  // **The limit.** No sale costs more than its current limit, and one that's full costs exactly
  // that, unless it was filled to its preset.
  claim 0 <= result <= @limit
  claim if @room() == 0 and not @stops_at_preset() { result == @limit }

  // It's within half a cent of what the fuel is worth.
  claim (result * 10_000 - (@fuel.low + @fuel.high) * @price).abs() <= 5_000

  money.charge(@volume(), @price)
}

// Whether its preset comes before its limit. A tie goes to the limit.
pub fn Sale.stops_at_preset(self) -> Bool {
  @preset is some(most) and most < money.volume_for(@limit, @price)
}

// How much more fuel its limit and its preset allow.
pub fn Sale.room(self) -> Volume {
  // The claims on landing go by this, so it's just what's left to the nearer of the two.
  spec to_limit = money.volume_for(@limit, @price) - @fuel.low - @fuel.high

  claim match @preset {
    some(most) => result == min(to_limit, most - @fuel.low - @fuel.high)
    none => result == to_limit
  }

  paid_for = money.volume_for(@limit, @price)
  min(paid_for, @preset else paid_for) - @volume()
}

// Adds fuel to the sale. Returns false, and adds none, if that would take it out of tolerance.
pub fn Sale.add(edit self, mix: Mix) -> Bool {
  proved require mix.volume() <= @room()

  claim @grade == old @grade and @price == old @price and @limit == old @limit
  claim @preset == old @preset and @discount == old @discount
  claim if result {
    @fuel.low == old @fuel.low + mix.low and @fuel.high == old @fuel.high + mix.high
  } else {
    @fuel == old @fuel
  }

  // It's refused only if it has to be.
  claim result == (old self).can_take(mix)

  fuel = Mix { low: @fuel.low + mix.low, high: @fuel.high + mix.high }
  if not is_within_tolerance(@grade, fuel) { return false }
  @fuel = fuel
  true
}

// Whether the sale would be within 25 mL of its recipe, with this fuel added.
pub spec fn Sale.can_take(self, mix: Mix) -> Bool {
  (low, high) = (@fuel.low + mix.low, @fuel.high + mix.high)
  match @grade {
    :regular => high == 0
    :midgrade => (2 * high - low).abs() <= 75
    :plus => (high - 2 * low).abs() <= 75
    :premium => low == 0
  }
}

// A grade that isn't a blend may have none of the other fuel.
fn is_within_tolerance(grade: Grade, fuel: Mix) -> Bool {
  error_in_thirds = 3 * fuel.high - grade.high_thirds * fuel.volume()
  error_in_thirds.abs() <= if grade.is_blend() { 3 * tolerance } else { 0 }
}

// **The octane.** Once a customer has two litres, their octane is within 0.075 of the one they
// chose.
pub proof fn octane_is_as_sold(sale: Sale) {
  spec octane_times_volume = 87 * sale.fuel.low + 93 * sale.fuel.high
  spec error = (octane_times_volume - sale.grade.octane * sale.volume()).abs()

  claim if sale.volume() >= 2_000 { 1_000 * error <= 75 * sale.volume() }
}
