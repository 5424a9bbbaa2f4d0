// What the register allows one customer.
import server/store
import ./fuels { Grade, PerGrade }
import ./money { Limit }
import ./ticks { ticks_per_second }

// The most fuel that a sale may have, in millilitres.
pub type Preset = Int where 1 <= it <= 9_999_999

// In tenths of a cent for a litre, like a price.
pub type Discount = Int where 1 <= it <= 9_999

// In seconds of the forecourt's time.
pub type Expiry = Int where 1 <= it <= 3_600

// An authorization with no time left is withdrawn, so there's no such thing as an expired one.
pub type TicksLeft = Int where 1 <= it <= 3_600 * ticks_per_second

// A limit, and the terms of an AUTH, which are the optional words after it. A term that wasn't
// given is none.
pub data Authorization {
  limit: Limit,
  preset: Preset? = none,
  grades: PerGrade<Bool>? = none,
  discount: Discount? = none,
  ticks_left: TicksLeft? = none,
}

pub Authorization is store.Row {
  version = 2

  // At first, an authorization was saved as just its amount.
  fn upgrade(take old: Limit) -> Authorization { Authorization { limit: old } }
}

pub fn Authorization.allows(self, grade: Grade) -> Bool {
  allowed = @grades else return true
  allowed[Int(grade)]
}

// Rounded up, so it's never 0.
pub fn Authorization.seconds_left(self) -> Int? { (try @ticks_left).ceil_div(ticks_per_second) }
