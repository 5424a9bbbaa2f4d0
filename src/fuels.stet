// The two base fuels, which are 87 and 93 octane, and the grades that are made of them.

pub type Fuel = low | high

// `high_thirds` is how much of the grade is the high-octane fuel.
pub table Grade | octane: Int | high_thirds: Int {
  regular       | 87          | 0
  midgrade      | 89          | 1
  plus          | 91          | 2
  premium       | 93          | 3
}

// Each grade's recipe gives the octane that it's sold as.
claim every grade: Grade {
  3 * grade.octane == 87 * (3 - grade.high_thirds) + 93 * grade.high_thirds
}

// One value for each grade, at the grade's position.
pub type PerGrade<T> = [T; 4]

pub fn Grade.is_blend(self) -> Bool { 0 < @high_thirds < 3 }

pub fn Grade.needs(self, fuel: Fuel) -> Bool {
  match fuel {
    :low => @high_thirds < 3
    :high => @high_thirds > 0
  }
}

// In millilitres. The most is what the largest authorization buys at the lowest price.
pub type Volume = Int where 0 <= it <= 10_000_000_000

// Some of each fuel.
pub data Mix { low: Volume = 0, high: Volume = 0 }

pub fn Mix.volume(self) -> Int { @low + @high }

pub fn Mix.up_to(self, most: Mix) -> Mix {
  Mix { low: min(@low, most.low), high: min(@high, most.high) }
}

pub spec fn Mix.part(self, fuel: Fuel) -> Int {
  if fuel is :low { @low } else { @high }
}

// In kilopascals.
pub type Pressure = Int where 0 <= it <= 400

// The pressure in each fuel's pipe.
pub data Pressures { low: Pressure, high: Pressure }

// Whether any fuel that's in this grade has the 3 kPa that it takes to flow at all.
pub spec fn Pressures.can_feed(self, grade: Grade) -> Bool {
  (grade is not :premium and @low >= 3) or (grade is not :regular and @high >= 3)
}
