// Prices and charges. Their ranges are those of a pump's display.
import ./fuels { Volume }

// In tenths of a cent for a litre, so 1599 is $1.599. A millilitre always costs less than a cent,
// which is why a sale can land on any amount.
pub type Price = Int where 1 <= it <= 9_999

// The most that a sale may cost, in cents.
pub type Limit = Int where 1 <= it <= 999_999

// Millilitres times a price is in these parts of a cent.
const parts_per_cent = 10_000

// Returns the cost in cents, rounded to the nearest. Half a cent rounds up.
pub fn charge(volume: Int, price: Price) -> Int {
  claim if volume >= 0 { -5_000 < result * 10_000 - volume * price <= 5_000 }

  (volume * price + parts_per_cent / 2) / parts_per_cent
}

// Returns what an amount buys, to the nearest millilitre.
pub fn volume_for(limit: Limit, price: Price) -> Volume {
  claim result >= 1 and charge(result, price) == limit

  // The customer isn't shorted by so much as a millilitre.
  claim (result + 1) * price > limit * 10_000

  (limit * parts_per_cent + price / 2) / price
}

expect charge(10_000, 1599) == 1599
expect charge(2, 2499) == 0 and charge(2, 2500) == 1
expect volume_for(2000, 1599) == 12_508
expect volume_for(1, 9999) == 1 and volume_for(999_999, 1) == 9_999_990_000
