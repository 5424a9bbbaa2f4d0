// Random days on a small forecourt, audited by a register that knows only what the replies say.
import random
import /test/replies { field }
import ./forecourts { Forecourt }
import ./helpers { ask }
import ./rig
import ./wire

const octanes = [87, 89, 91, 93]
const pumps_in_use = 3

// For a request that has to be accepted.
fn Forecourt.answer(edit self, line: Str) -> Text {
  answer = ask(edit self, line)
  if answer.starts_with("ERR") { panic("{line} got {answer}") }
  answer
}

fn volume_bought(cents: Int, price: Int) -> Int {
  (F64(cents * 10_000) / F64(price)).round().to_int() else panic("no volume")
}

// An authorization, as the register sent it, with the latest limit that was accepted.
type Offer {
  limit: Int,
  preset: Int? = none,
  grades: List<Int>? = none,
  discount: Int? = none,
  ms_left: Int? = none,
}

fn Offer.add_random_terms(edit self, edit rng: random.Rng) {
  if rng.below(2) == 0 { @preset = 1 + rng.below([80, 1500][rng.below(2)]) }
  if rng.below(2) == 0 { @discount = [1, 100, 1598, 1599, 9999][rng.below(5)] }
  if rng.below(2) == 0 { @ms_left = 1000 * (1 + rng.below(20)) }
  if rng.below(2) == 0 {
    var grades = octanes.list()
    rng.shuffle(edit grades)
    @grades = grades.first_items(1 + rng.below(4)).sorted()
  }
}

// The terms as they're sent, which is also how an authorized pump shows them.
fn Offer.terms(self) -> Text {
  var text = ""
  if @preset is some(volume) { text += " preset={volume}" }
  if @grades is some(grades) { text += " grades={grades.map(grade => "{grade}").join(",")}" }
  if @discount is some(tenths) { text += " discount={tenths}" }
  if @ms_left is some(ms) { text += " expires={(ms + 999) / 1000}" }
  text
}

// What the register has told one pump, and heard from it.
type Audit {
  address: Int,
  posted: Map<Int, Int> = Map.of_pairs([(87, 1599), (89, 1699), (91, 1799), (93, 1899)]),
  offer: Offer? = none,       // until it's withdrawn, or its sale is collected
  fixed_posted: Int? = none,  // the price that was posted as fuel began to flow
  held: Text? = none,
  collected: List<Text> = [],
}

fn Audit.poll(edit self, edit forecourt: Forecourt) {
  status = forecourt.answer("{@address} POLL")
  if @held is some(sale) { expect status.ends_with(sale) }
  if not status.contains("sale=") {
    expect @fixed_posted is none
    if @offer?.ms_left is some(ms) and ms <= 0 { @offer = none }
    expect status.starts_with("authorized") == (@offer is not none)
    if @offer is some(offer) {
      expect status.ends_with("limit={offer.limit}{offer.terms()}")
    }

    return
  }

  offer = @offer else panic("a sale has no authorization")
  (grade, volume, amount) =
    (field(status, "grade"), field(status, "volume"), field(status, "amount"))
  posted = @fixed_posted else @posted.get(grade) else panic("no such grade")
  @fixed_posted = posted
  price = max(1, posted - (offer.discount else 0))
  expect field(status, "sale") == @collected.size + 1
  expect field(status, "price") == price
  expect amount == (F64(volume * price) / 10_000.0).round().to_int()
  expect amount <= offer.limit
  if status.ends_with("end=limit") { expect amount == offer.limit }

  shown = Offer {
    limit: offer.limit,
    preset: offer.preset,
    discount: offer.discount.map(_ => posted - price),
  }

  expect status.contains("limit={offer.limit}{shown.terms()} volume=")
  if offer.grades is some(grades) { expect grades.has(grade) }

  paid_for = volume_bought(offer.limit, price)
  most = min(paid_for, offer.preset else paid_for)
  expect volume <= most
  expect status.ends_with(if most < paid_for { "end=preset" } else { "end=limit" })
    == (volume == most)

  expect field(status, "low") + field(status, "high") == volume
  share = F64(volume * (grade - 87)) / 6.0
  expect (F64(field(status, "high")) - share).abs() <= if grade is 87 | 93 { 0.0 } else { 25.0 }

  if status.starts_with("finished") {
    @held = "sale=" + (status.cut_text("sale=").1 else panic("no sale"))
  }
}

fn Audit.collect(edit self, edit forecourt: Forecourt) {
  expect ask(edit forecourt, "{@address} COLLECT {@collected.size + 1}")
    == (@held else "ERR nosale")
  @collected.push(@held else return)
  @held = none
  @offer = none
  @fixed_posted = none
}

// Half of a sale's new limits are within a cent of what it has cost so far.
fn Audit.change_limit(edit self, edit forecourt: Forecourt, edit rng: random.Rng) {
  status = forecourt.answer("{@address} POLL")
  var limit = 1 + rng.below(200), is_due = status.starts_with("authorized")
  if status.starts_with("fueling") {
    if rng.below(2) == 0 { limit = max(1, field(status, "amount") - 1 + rng.below(3)) }
    is_due = field(status, "volume") <= volume_bought(limit, field(status, "price"))
  }

  expect ask(edit forecourt, "{@address} LIMIT {limit}").starts_with("ERR") != is_due
  if is_due and edit @offer is some(offer) { offer.limit = limit }
  @poll(edit forecourt)
}

fn Audit.stop(edit self, edit forecourt: Forecourt, address: Str) {
  _ = forecourt.answer("{address} STOP")
  if @fixed_posted is none { @offer = none }
}

fn Audit.check_totals(self, edit forecourt: Forecourt) {
  for octane in octanes {
    sales = @collected.filter(sale => field(sale, "grade") == octane)
    volume = sales.sum(sale => field(sale, "volume"))
    amount = sales.sum(sale => field(sale, "amount"))
    expect forecourt.answer("{@address} TOTALS {octane}")
      == "sales={sales.size} volume={volume} amount={amount}"
  }
}

// Plays a rig command. Many are refused, such as to lift a nozzle that's up.
fn Forecourt.play(edit self, line: Str) {
  rig.run(edit self, wire.split(line)) catch e { expect e is :lifted | :hung }
}

// Each is picked in proportion to its weight.
table Action    | weight: Int {
  authorize     | 3
  collect       | 2
  reprice       | 1
  stop_or_reset | 1
  lift          | 3
  squeeze       | 4
  release       | 1
  hang_up       | 1
  set_pressure  | 1
  maybe_restart | 1
  advance       | 6
}

fn pick_action(edit rng: random.Rng) -> Action {
  tickets = Action.all.flat_map(action => List.filled(action.weight, action))
  tickets[rng.below(tickets.size)]
}

// Returns how many milliseconds passed.
fn take_random_step(
  edit forecourt: Forecourt,
  edit audit: Audit,
  edit rng: random.Rng,
  has_terms: Bool,
) -> Int {
  pump = audit.address
  octane = octanes[rng.below(4)]
  match pick_action(edit rng) {
    :authorize => {
      var offer = Offer { limit: 1 + rng.below(200) }
      if has_terms { offer.add_random_terms(edit rng) }
      answer = ask(edit forecourt, "{pump} AUTH {offer.limit}{offer.terms()}")
      expect answer == if audit.offer is none { "" } else { "ERR busy" }
      if audit.offer is none { audit.offer = offer }
    }
    :collect => audit.collect(edit forecourt)
    :reprice => {
      price = [1, 1599, 5000, 9999][rng.below(4)]
      _ = forecourt.answer("{pump} PRICE {octane} {price}")
      audit.posted[octane] = price
    }
    :stop_or_reset => if rng.below(4) == 0 {
      audit.stop(edit forecourt, "{pump}")
    } else {
      _ = forecourt.answer("{pump} RESET")
    }
    :lift => forecourt.play("{pump} LIFT {octane}")
    :squeeze => forecourt.play("{pump} SQUEEZE {1 + rng.below(3)}")
    :release => forecourt.play("{pump} RELEASE")
    :hang_up => forecourt.play("{pump} HANG")
    :set_pressure => forecourt.play(
      "* PRESSURE {["low", "high"][rng.below(2)]} {[0, 5, 60, 300, 400][rng.below(5)]}"
    )
    :maybe_restart => if rng.below(8) == 0 { forecourt.restart() }
    :advance => {
      ms = 100 * rng.below(40)
      forecourt.play("* ADVANCE {ms}")
      return ms
    }
  }

  0
}

test "whatever happens, the sales keep their terms and add up to the totals and the tanks" (
  seed: u32,
  is_short: Bool,
) {
  (has_terms, limits_change) = (each(false, true), each(false, true))
  var forecourt = Forecourt {}, rng = random.new(seed)
  var audits = List.filled_by(pumps_in_use, index => Audit { address: index + 1 })
  stock = if is_short { 500 } else { 20_000_000 }
  for fuel in ["low", "high"] { forecourt.play("* STOCK {fuel} {stock}") }

  for _ in 0..300 {
    index = rng.below(pumps_in_use)
    if limits_change and rng.below(4) == 0 { audits[index].change_limit(edit forecourt, edit rng) }
    elapsed = take_random_step(edit forecourt, edit audits[index], edit rng, has_terms)
    for edit audit in audits {
      if edit audit.offer is some(offer) { offer.ms_left = offer.ms_left.map(ms => ms - elapsed) }
      audit.poll(edit forecourt)
    }
  }

  for edit audit in audits {
    audit.stop(edit forecourt, "*")
    audit.poll(edit forecourt)
    audit.collect(edit forecourt)
    audit.check_totals(edit forecourt)
  }

  for fuel in ["low", "high"] {
    sold = audits.sum(audit => audit.collected.sum(sale => field(sale, fuel)))
    expect field(forecourt.answer("* TANK {fuel}"), "stock") == stock - sold
  }
}
