const twenty_dollars = Authorization { limit: 2000 }

test "a sale that's full costs exactly its limit" {
  var sale = Sale(:regular, 1599, twenty_dollars)
  expect sale.room() == 12_508
  expect sale.add(Mix { low: 12_000 })
  expect sale.amount() == 1919 and sale.room() == 508
  expect sale.add(Mix { low: 508 })
  expect sale.amount() == 2000 and sale.room() == 0
}

test "a blend may be 25 mL rich or lean, and no more" {
  for (grade, low, high, is_allowed) in [
    (Grade.midgrade, 2025, 975, true),
    (Grade.midgrade, 2026, 974, false),
    (Grade.midgrade, 1975, 1025, true),
    (Grade.midgrade, 1974, 1026, false),
    (Grade.plus, 1025, 1975, true),
    (Grade.plus, 1026, 1974, false),
  ] {
    var sale = Sale(grade, 1599, twenty_dollars)
    expect sale.add(Mix { low, high }) == is_allowed
    expect sale.volume() == if is_allowed { 3000 } else { 0 }
  }
}

test "a grade that isn't a blend takes none of the other fuel" {
  var sale = Sale(each(Grade.regular, Grade.premium), 1599, twenty_dollars)
  expect not sale.add(Mix { low: 1, high: 1 })
}
