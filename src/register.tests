import ./forecourts { pump_count }
import ./helpers { ask, squeeze }

fn Forecourt.serve_customer(edit self, address: forecourts.Address, grade: Grade, ticks: Int) {
  squeeze(edit self, address, grade)
  @advance(ticks)
}

test "a poll follows a sale from the call to the collection" {
  var forecourt = Forecourt {}
  expect ask(edit forecourt, "3 POLL") == "idle nozzle=down"
  forecourt.serve_customer(3, :midgrade, 5)
  expect ask(edit forecourt, "3 POLL") == "calling nozzle=up grade=89"
  expect ask(edit forecourt, "3 AUTH 2000") == ""
  expect ask(edit forecourt, "3 POLL") == "authorized nozzle=up grade=89 limit=2000"

  forecourt.advance(1)
  heading = "sale=1 grade=89 price=1699 limit=2000"
  expect ask(edit forecourt, "3 POLL")
    == "fueling nozzle=up {heading} volume=63 amount=11 low=42 high=21"
  expect ask(edit forecourt, "3 TOTALS 89") == "sales=0 volume=0 amount=0"

  forecourt.advance(300)
  sale = "{heading} volume=11772 amount=2000 low=7848 high=3924 end=limit"
  expect ask(edit forecourt, "3 POLL") == "finished nozzle=up {sale}"
  expect ask(edit forecourt, "3 TOTALS 89") == "sales=1 volume=11772 amount=2000"
  expect ask(edit forecourt, "3 COLLECT 1") == sale
  expect ask(edit forecourt, "3 POLL") == "idle nozzle=up"
  expect ask(edit forecourt, "* TANK low")
    == "stock=19992152 pressure=300 testing=no verdict=untested"
  expect ask(edit forecourt, "* TANK high")
    == "stock=19996076 pressure=300 testing=no verdict=untested"
}

test "every query answers for the pump that it names, and for no other" {
  address = forecourts.Address.of(each(1..=pump_count)) else panic("no such pump")
  var forecourt = Forecourt {}
  for line in ["PRICE 91 9999", "AUTH 999999"] {
    expect ask(edit forecourt, "{address} {line}") == ""
  }

  forecourt.supply.low.set_head(0)
  forecourt.serve_customer(address, :plus, 100)

  sale = "sale=1 grade=91 price=9999 limit=999999 volume=74 amount=74 low=0 high=74 end=blend"
  for (query, its_own, the_others) in [
    ("POLL", "finished nozzle=up {sale}", "idle nozzle=down"),
    ("PRICES", "87=1599 89=1699 91=9999 93=1899", "87=1599 89=1699 91=1799 93=1899"),
    ("GRADES", "87=ok 89=ok 91=blend 93=ok", "87=ok 89=ok 91=ok 93=ok"),
    ("TOTALS 91", "sales=1 volume=74 amount=74", "sales=0 volume=0 amount=0"),
  ] {
    for asked in 1..=pump_count {
      expect ask(edit forecourt, "{asked} {query}")
        == if asked == address { its_own } else { the_others }
    }
  }

  expect ask(edit forecourt, "{address} COLLECT 1") == sale
}

test "a stop is for one pump, or for all of them" {
  var forecourt = Forecourt {}
  for address in 1..=3 { expect ask(edit forecourt, "{address} AUTH 2000") == "" }
  forecourt.serve_customer(1, :regular, 5)
  forecourt.serve_customer(2, :regular, 5)

  expect ask(edit forecourt, "1 STOP") == ""
  expect ask(edit forecourt, "1 POLL").ends_with("end=stop")
  expect ask(edit forecourt, "2 POLL").starts_with("fueling")
  expect ask(edit forecourt, "3 POLL") == "authorized nozzle=down limit=2000"

  expect ask(edit forecourt, "* STOP") == ""
  expect ask(edit forecourt, "2 POLL").ends_with("end=stop")
  expect ask(edit forecourt, "3 POLL") == "idle nozzle=down"
}

test "the register sees why a grade is off sale, and can reset a failed blend" {
  var forecourt = Forecourt {}
  forecourt.supply.low.set_head(0)
  expect ask(edit forecourt, "1 AUTH 2000") == ""
  forecourt.serve_customer(1, :plus, 100)
  expect ask(edit forecourt, "1 POLL").ends_with("end=blend")
  expect ask(edit forecourt, "1 GRADES") == "87=ok 89=ok 91=blend 93=ok"
  expect ask(edit forecourt, "1 RESET") == ""
  expect ask(edit forecourt, "1 GRADES") == "87=ok 89=ok 91=ok 93=ok"

  forecourt.supply.low.set_stock(0)
  expect ask(edit forecourt, "1 GRADES") == "87=empty 89=empty 91=empty 93=ok"
}

test "a refused request is told why, and changes nothing" {
  var forecourt = Forecourt {}
  expect ask(edit forecourt, "2 AUTH 999999") == ""
  before = forecourt
  for (line, reason) in [
    ("1 LIFT 87", "unknown"),
    ("1 poll", "unknown"),
    ("0 POLL", "address"),
    ("33 POLL", "address"),
    ("99999999999999999999 POLL", "address"),
    ("* POLL", "address"),
    ("* AUTH 100", "address"),
    ("1 TANK low", "address"),
    ("1 POLL now", "args"),
    ("1 AUTH", "args"),
    ("1 AUTH 0", "args"),
    ("1 AUTH -5", "args"),
    ("1 AUTH 20.00", "args"),
    ("1 AUTH 1000000", "args"),
    ("1 AUTH 99999999999999999999", "args"),
    ("* PRICE 87", "args"),
    ("* PRICE 87 1500 1500", "args"),
    ("* PRICE 88 1500", "args"),
    ("* PRICE 87 10000", "args"),
    ("* TANK diesel", "args"),
    ("2 AUTH 100", "busy"),
    ("2 COLLECT 1", "nosale"),
  ] {
    expect ask(edit forecourt, line) == "ERR {reason}"
    expect forecourt == before
  }
}

test "a poll lists the allowed grades in ascending order, even if that's all four" {
  (sent, shown) = each(("93", "93"), ("91,87", "87,91"), ("93,91,89,87", "87,89,91,93"))
  var forecourt = Forecourt {}
  expect ask(edit forecourt, "1 AUTH 1000 grades={sent}") == ""
  expect ask(edit forecourt, "1 POLL") == "authorized nozzle=down limit=1000 grades={shown}"
}

test "a running sale shows what its discount really took off, which may be nothing" {
  (posted, charged) = each(
    (1, "price=1 limit=1000 discount=0"),
    (100, "price=1 limit=1000 discount=99"),
    (101, "price=1 limit=1000 discount=100"),
    (102, "price=2 limit=1000 discount=100"),
  )
  var forecourt = Forecourt {}
  for line in ["1 AUTH 1000 discount=100", "1 PRICE 87 {posted}"] {
    expect ask(edit forecourt, line) == ""
  }

  expect ask(edit forecourt, "1 POLL") == "authorized nozzle=down limit=1000 discount=100"
  forecourt.serve_customer(1, :regular, 1)
  expect ask(edit forecourt, "1 POLL")
    .starts_with("fueling nozzle=up sale=1 grade=87 {charged} volume=")
}

test "a preset is compared with what the money buys at the discounted price" {
  (preset, ending) = each(
    (9_999, "volume=9999 amount=1000 low=9999 high=0 end=preset"),
    (10_000, "volume=10000 amount=1000 low=10000 high=0 end=limit"),
  )
  var forecourt = Forecourt {}
  expect ask(edit forecourt, "1 AUTH 1000 preset={preset} discount=599") == ""
  forecourt.serve_customer(1, :regular, 600)
  expect ask(edit forecourt, "1 POLL").ends_with("preset={preset} discount=599 {ending}")
}

test "terms may come in any order, and a poll shows just those that were given, in its own" {
  terms = ["preset=9999999", "grades=87,93", "discount=9999", "expires=3600"]
  for picks in 0..5 * 5 * 5 * 5 {
    sent = [picks, picks / 5, picks / 25, picks / 125].filter_map(
      digits => terms.get(digits % 5)?.trim()
    )
    shown = terms.filter(term => sent.has(term))
    var forecourt = Forecourt {}
    reply = ask(edit forecourt, "1 AUTH 1000 {sent.join(" ")}")
    if sent.size > shown.size {
      expect reply == "ERR args"
    } else {
      expect ask(edit forecourt, "1 POLL")
        == "authorized nozzle=down limit=1000 {shown.join(" ")}".trim()
    }
  }
}

test "a bad term is refused, even at a busy pump, and changes nothing" {
  var forecourt = Forecourt {}
  expect ask(edit forecourt, "7 AUTH 1000") == ""
  forecourt.serve_customer(7, :regular, 600)
  expect ask(edit forecourt, "8 AUTH 1000 preset=9999999") == ""
  before = forecourt
  for terms in [
    "preset=0",
    "preset=10000000",
    "preset=",
    "preset",
    "preset=5 preset=5",
    "preset=+5",
    "preset=5=5",
    "preset=99999999999999999999",
    "PRESET=5",
    "=5",
    "=",
    "5",
    "colour=red",
    "preset=5 colour=red",
    "grades=88",
    "grades=87,87",
    "grades=87,",
    "grades=,87",
    "grades=",
    "grades=87,,89",
    "grades=87,89,087",
    "grades=87,89,91,93,87",
    "grades=87, 89",
    "grades=87 grades=89",
    "expires=0",
    "expires=3601",
    "expires=1s",
    "expires=5 expires=5",
    "discount=0",
    "discount=-5",
    "discount=10000",
    "discount=1.5",
    "discount=5 preset=5 discount=6",
  ] {
    for pump in [7, 8, 9] {
      expect ask(edit forecourt, "{pump} AUTH 1000 {terms}") == "ERR args"
    }
  }

  expect ask(edit forecourt, "9 AUTH preset=5000") == "ERR args"
  expect ask(edit forecourt, "9 AUTH preset=5000 1000") == "ERR args"
  expect ask(edit forecourt, "7 AUTH 1000 preset=1") == "ERR busy"
  expect forecourt == before
}

test "a bad amount for a limit is refused, whatever the pump is doing, and changes nothing" {
  var forecourt = Forecourt {}
  for line in ["2 AUTH 1000", "3 AUTH 1000", "4 AUTH 1"] { expect ask(edit forecourt, line) == "" }
  for address in [3, 4] { forecourt.serve_customer(address, :regular, 5) }
  before = forecourt
  for index, state in ["idle", "authorized", "fueling", "finished"] {
    expect ask(edit forecourt, "{index + 1} POLL").starts_with(state)
    for amount in ["", "0", "-5", "+500", "5.00", "1000000", "99999999999999999999", "500 500"] {
      expect ask(edit forecourt, "{index + 1} LIMIT {amount}") == "ERR args"
    }
  }

  for address in ["*", "0", "33"] {
    expect ask(edit forecourt, "{address} LIMIT 500") == "ERR address"
  }

  expect forecourt == before
}

test "a limit may be at either end of its range, or the same as before" {
  var forecourt = Forecourt {}
  expect ask(edit forecourt, "32 AUTH 1000") == ""
  for limit in [1000, 1, 999_999] {
    expect ask(edit forecourt, "32 LIMIT {limit}") == ""
    expect ask(edit forecourt, "32 POLL") == "authorized nozzle=down limit={limit}"
  }

  forecourt.serve_customer(32, :regular, 5)
  before = forecourt
  expect ask(edit forecourt, "32 LIMIT 999999") == ""
  expect forecourt == before
}
