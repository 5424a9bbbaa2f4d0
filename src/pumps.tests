const full_pressure = Pressures { low: 300, high: 300 }
const no_high_pressure = Pressures { low: 300, high: 0 }
const plenty = Mix { low: 1_000_000, high: 1_000_000 }

fn Pump.run(edit self, ticks: Int, pressures: Pressures = full_pressure) {
  for _ in 0..ticks { _ = @dispense(pressures, pressures, plenty) }
}

fn Pump.start(edit self, grade: Grade, limit: Limit) {
  @authorize(Authorization { limit })
  @lift(grade)
  @set_trigger(3)
}

fn Pump.sale(self) -> Sale {
  :fueling(sale) | :finished(sale, _) = @phase else panic("there's no sale")
  sale
}

test "fuel needs an authorization, a nozzle and a trigger" {
  var pump = Pump()
  pump.lift(:regular)
  pump.set_trigger(3)
  pump.run(5)
  expect pump.phase is :idle

  pump.set_trigger(none)
  pump.authorize(Authorization { limit: 2000 })
  pump.run(5)
  expect pump.phase == :authorized(Authorization { limit: 2000 })

  pump.set_trigger(3)
  pump.run(5)
  expect pump.sale().volume() == 330
}

test "a new price applies until fuel flows, and then waits for the next sale" {
  var pump = Pump()
  pump.start(:regular, 2000)
  pump.run(5, Pressures { low: 0, high: 0 })
  pump.set_price(:regular, 2000)
  pump.run(1)
  pump.set_price(:regular, 1000)
  pump.run(300)
  expect pump.phase is :finished(_, :limit)
  expect pump.total(:regular) == Total { sales: 1, volume: 10_000, amount: 2000 }
}

test "a sale is held until it's collected by its number, once" {
  var pump = Pump()
  pump.start(:plus, 2000)
  pump.run(10)
  expect pump.collect(1) fails :nosale
  pump.hang_up()
  expect pump.phase is :finished(_, :hangup)
  expect pump.authorize(Authorization { limit: 500 }) fails :busy
  expect pump.collect(each(0, 2)) fails :nosale
  _ = pump.collect(1)
  expect pump.collect(1) fails :collected

  pump.start(:regular, 1)
  pump.run(10)
  expect pump.collect(1) fails :collected
  _ = pump.collect(2)
}

test "the next authorization doesn't run into a nozzle that's still up" {
  var pump = Pump()
  pump.start(:regular, 100)
  pump.run(100)
  _ = pump.collect(1)
  pump.authorize(Authorization { limit: 500 })
  pump.set_trigger(3)
  pump.run(10)
  expect pump.phase == :authorized(Authorization { limit: 500 })
}

test "an unused authorization outlasts a hang-up, and a stop withdraws it without a sale" {
  var pump = Pump()
  pump.start(:regular, 100)
  pump.hang_up()
  expect pump.phase == :authorized(Authorization { limit: 100 })
  pump.stop()
  expect pump.phase is :idle and pump.finished_sales() == 0
}

test "a blend that loses a fuel is stopped and locked, until it's unlocked" {
  var pump = Pump()
  pump.start(:midgrade, 5000)
  pump.run(100)
  pump.run(50, no_high_pressure)
  expect pump.phase is :finished(_, :blend)
  expect Grade.all.filter(grade => pump.is_locked(grade)) == [:midgrade]

  _ = pump.collect(1)
  pump.hang_up()
  pump.start(:midgrade, 5000)
  pump.run(5)
  expect pump.phase is :authorized(_)
  pump.unlock_blends()
  pump.run(5)
  expect pump.phase is :fueling(_)
}

// At this price, a cent buys a litre.
test "a new limit is judged by the fuel that it buys, and not by the rounded charge" {
  var pump = Pump()
  pump.set_price(:regular, 10)
  pump.start(:regular, 2000)
  pump.run(16)
  expect pump.sale().volume() == 1056 and pump.sale().amount() == 1
  expect pump.set_limit(1) fails :exceeded
  pump.set_limit(2)
  pump.run(100)
  expect pump.total(:regular) == Total { sales: 1, volume: 2000, amount: 2 }
}

test "a limit that the sale has passed is refused, and the sale runs on under its old one" {
  var pump = Pump()
  pump.start(:regular, 2000)
  pump.run(50)
  expect pump.sale().amount() == 528
  before = pump
  expect pump.set_limit(each(1, 527)) fails :exceeded
  expect pump == before
  pump.run(300)
  expect pump.total(:regular) == Total { sales: 1, volume: 12_508, amount: 2000 }
}

test "a limit that buys just the fuel so far ends the sale at once, squeezed or not" {
  var pump = Pump()
  pump.set_price(:midgrade, 2000)
  pump.start(:midgrade, 2000)
  pump.run(5)
  if each(false, true) { pump.set_trigger(none) }
  pump.set_limit(66)
  expect pump.phase is :finished(_, :limit) and pump.nozzle is :spent
  expect pump.set_limit(2000) fails :finished
  pump.run(5)
  expect pump.total(:midgrade) == Total { sales: 1, volume: 330, amount: 66 }
}

test "a limit that's lowered to just ahead of a sale at full flow is landed on gently" {
  var pump = Pump()
  pump.start(:regular, 2000)
  pump.run(50)
  pump.set_limit(530)
  for volume in [3306, 3312, 3315] {
    pump.run(1)
    expect pump.sale().volume() == volume
  }

  expect pump.phase is :finished(_, :limit) and pump.sale().amount() == 530
}

type FarLimit = Int where 400 <= it <= 3_000
type FewTicks = Int where 0 <= it <= 10

// Ten ticks don't bring a sale near enough to any of these limits to slow it down.
test "a sale whose limit is changed goes on tick for tick as one that was authorized for it" (
  grade: Grade,
  first: FarLimit,
  second: FarLimit,
  ticks_before: FewTicks,
) {
  var changed = Pump(), plain = Pump()
  changed.start(grade, first)
  plain.start(grade, second)
  changed.run(ticks_before)
  plain.run(ticks_before)
  changed.set_limit(second)
  for _ in 0..400 {
    changed.run(1)
    plain.run(1)
    expect changed == plain
  }

  expect changed.phase is :finished(_, :limit)
}
