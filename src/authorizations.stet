// What the register allows one customer.
import server/store
import ./fuels { Grade, PerGrade }
import ./money { Limit }

// The most fuel that a sale may have, in millilitres.
pub type Preset = Int where 1 <= it <= 9_999_999

// In tenths of a cent for a litre, like a price.
pub type Discount = Int where 1 <= it <= 9_999

// A term that wasn't given is none.
pub data Authorization {
  limit: Limit,
  preset: Preset? = none,
  grades: PerGrade<Bool>? = none,
  discount: Discount? = none,
}

pub Authorization is store.Row {
  version = 2

  // At first, an authorization was saved as just its amount.
  fn upgrade(take old: Limit) -> Authorization { Authorization { limit: old } }
}

pub fn Authorization.allows(self, grade: Grade) -> Bool {
  allowed = @grades else return true
  allowed[Int(grade)]
}
