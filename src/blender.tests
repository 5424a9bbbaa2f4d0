import ./authorizations { Authorization }

const twenty_dollars = Authorization { limit: 2000 }
const full_pressure = Pressures { low: 300, high: 300 }

// Runs one tick at the last notch, and returns what flowed.
fn step(edit sale: Sale, last_read: Pressures, actual: Pressures) -> Mix {
  mix = flow(sale, 3, last_read, actual)
  expect sale.add(mix)
  mix
}

test "each notch adds a third of full flow, split by the grade's recipe" {
  expect flow(Sale(:regular, 1599, twenty_dollars), 1, full_pressure, full_pressure)
    == Mix { low: 22 }
  expect flow(Sale(:premium, 1599, twenty_dollars), 2, full_pressure, full_pressure)
    == Mix { high: 44 }
  expect flow(Sale(:midgrade, 1599, twenty_dollars), 3, full_pressure, full_pressure)
    == Mix { low: 44, high: 22 }
  expect flow(Sale(:plus, 1599, twenty_dollars), 3, full_pressure, full_pressure)
    == Mix { low: 22, high: 44 }
}

test "a fall in pressure leaves the blend lean, and the next tick makes it up" {
  var sale = Sale(:midgrade, 1599, twenty_dollars)
  fallen = Pressures { low: 300, high: 150 }
  expect step(edit sale, full_pressure, fallen) == Mix { low: 44, high: 11 }
  expect step(edit sale, fallen, fallen) == Mix { low: 37, high: 29 }
  expect step(edit sale, fallen, fallen).volume() == 66
  expect (3 * sale.fuel.high - sale.volume()).abs() <= 1
}

test "a rise in pressure passes no more than the dose" {
  weak = Pressures { low: 200, high: 200 }
  expect flow(Sale(:plus, 1599, twenty_dollars), 3, weak, full_pressure)
    == Mix { low: 22, high: 44 }
}

test "when one fuel is weak, the other is throttled to keep the ratio" {
  weak = Pressures { low: 300, high: 30 }
  expect flow(Sale(:midgrade, 1599, twenty_dollars), 3, weak, weak) == Mix { low: 20, high: 10 }
}

type SmallLimit = Int where 1 <= it <= 3_000
type PumpPrice = Int where 500 <= it <= 9_999

test "a sale only ever slows down, and lands on its limit" (
  grade: Grade,
  price: PumpPrice,
  limit: SmallLimit,
) {
  var sale = Sale(grade, price, Authorization { limit }), previous = 66
  while sale.room() > 0 {
    volume = step(edit sale, full_pressure, full_pressure).volume()
    expect 1 <= volume <= previous
    previous = volume
  }

  expect previous <= 6
  expect sale.amount() == limit
  expect (3 * sale.fuel.high - grade.high_thirds * sale.volume()).abs() <= 1
}

// At the highest price, so small a number of cents buys just as many millilitres.
test "a sale lands on a preset tick for tick as it does on a limit" (
  grade: Grade,
  volume: SmallLimit,
  pressures: Pressures,
) {
  var by_money = Sale(grade, 9999, Authorization { limit: volume })
  var by_preset = Sale(grade, 1599, Authorization { limit: 999_999, preset: volume })
  for _ in 0..volume {
    mix = flow(by_money, 3, pressures, pressures)
    expect flow(by_preset, 3, pressures, pressures) == mix
    expect by_preset.add(mix) == by_money.add(mix)
  }
}
