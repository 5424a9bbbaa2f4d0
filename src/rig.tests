// Random days on a small forecourt, audited by a register that knows only what the replies say.
import random
import ./register

const octanes = [87, 89, 91, 93]
const pumps_in_use = 3

fn Forecourt.ask(edit self, line: Str) -> Text? {
  {
    request = wire.split(line)
    register.query(self, request) else register.run(edit self, request)
  } catch _ {
    none
  }
}

fn Forecourt.answer(edit self, line: Str) -> Text { @ask(line) else panic("{line} was refused") }

// Returns the number after `name=` in an answer.
fn field(answer: Str, name: Str) -> Int {
  word = answer.words().first_where(each => each.starts_with("{name}=")) else panic("no {name}")
  word.trim_prefix("{name}=").to_int() else panic("{name} isn't a number")
}

// What the register has told one pump, and heard from it.
type Audit {
  address: Int,
  posted: Map<Int, Int> = Map.of_pairs([(87, 1599), (89, 1699), (91, 1799), (93, 1899)]),
  limit: Int = 0,
  fixed_price: Int? = none,
  held: Text? = none,
  collected: List<Text> = [],
}

fn Audit.poll(edit self, edit forecourt: Forecourt) {
  status = forecourt.answer("{@address} POLL")
  if @held is some(sale) { expect status.ends_with(sale) }
  if not status.contains("sale=") {
    expect @fixed_price is none
    return
  }

  (grade, volume, amount) =
    (field(status, "grade"), field(status, "volume"), field(status, "amount"))
  price = @fixed_price else @posted.get(grade) else panic("no such grade")
  @fixed_price = price
  expect field(status, "sale") == @collected.size + 1
  expect field(status, "price") == price
  expect amount == (F64(volume * price) / 10_000.0).round().to_int()
  expect amount <= @limit
  if status.ends_with("end=limit") { expect amount == @limit }

  expect field(status, "low") + field(status, "high") == volume
  share = F64(volume * (grade - 87)) / 6.0
  expect (F64(field(status, "high")) - share).abs() <= if grade is 87 | 93 { 0.0 } else { 25.0 }

  if status.starts_with("finished") {
    @held = "sale=" + (status.cut_text("sale=").1 else panic("no sale"))
  }
}

fn Audit.collect(edit self, edit forecourt: Forecourt) {
  sale = forecourt.ask("{@address} COLLECT {@collected.size + 1}")
  expect sale == @held
  @collected.push(sale else return)
  @held = none
  @fixed_price = none
}

fn Audit.check_totals(self, edit forecourt: Forecourt) {
  for octane in octanes {
    sales = @collected.filter(sale => field(sale, "grade") == octane)
    volume = sales.sum(sale => field(sale, "volume"))
    amount = sales.sum(sale => field(sale, "amount"))
    expect forecourt.answer("{@address} TOTALS {octane}")
      == "sales={sales.size} volume={volume} amount={amount}"
  }
}

// Plays a rig command. Many are refused, such as to lift a nozzle that's up.
fn Forecourt.play(edit self, line: Str) {
  run(edit self, wire.split(line)) catch e { expect e is :lifted | :hung }
}

fn take_random_step(edit forecourt: Forecourt, edit audit: Audit, edit rng: random.Rng) {
  pump = audit.address
  octane = octanes[rng.below(4)]
  match rng.below(24) {
    0..=2 => {
      limit = 1 + rng.below(200)
      if forecourt.ask("{pump} AUTH {limit}") is not none { audit.limit = limit }
    }
    3..=4 => audit.collect(edit forecourt)
    5 => {
      price = [1, 1599, 5000, 9999][rng.below(4)]
      _ = forecourt.answer("{pump} PRICE {octane} {price}")
      audit.posted[octane] = price
    }
    6 => _ = forecourt.answer("{pump} {if rng.below(4) == 0 { "STOP" } else { "RESET" }}")
    7..=9 => forecourt.play("{pump} LIFT {octane}")
    10..=13 => forecourt.play("{pump} SQUEEZE {1 + rng.below(3)}")
    14 => forecourt.play("{pump} RELEASE")
    15 => forecourt.play("{pump} HANG")
    16 => forecourt.play(
      "* PRESSURE {["low", "high"][rng.below(2)]} {[0, 5, 60, 300, 400][rng.below(5)]}"
    )
    17 => if rng.below(8) == 0 { forecourt.restart() }
    else => forecourt.play("* ADVANCE {100 * rng.below(40)}")
  }
}

test "whatever happens, the sales keep their terms and add up to the totals and the tanks" (
  seed: u32,
  is_short: Bool,
) {
  var forecourt = Forecourt {}, rng = random.new(seed)
  var audits = List.filled_by(pumps_in_use, index => Audit { address: index + 1 })
  stock = if is_short { 500 } else { 20_000_000 }
  for fuel in ["low", "high"] { forecourt.play("* STOCK {fuel} {stock}") }

  for _ in 0..300 {
    index = rng.below(pumps_in_use)
    take_random_step(edit forecourt, edit audits[index], edit rng)
    for edit audit in audits { audit.poll(edit forecourt) }
  }

  _ = forecourt.answer("* STOP")
  for edit audit in audits {
    audit.poll(edit forecourt)
    audit.collect(edit forecourt)
    audit.check_totals(edit forecourt)
  }

  for fuel in ["low", "high"] {
    sold = audits.sum(audit => audit.collected.sum(sale => field(sale, fuel)))
    expect field(forecourt.answer("* TANK {fuel}"), "stock") == stock - sold
  }
}
