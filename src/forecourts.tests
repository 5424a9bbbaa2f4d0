import ./authorizations { Authorization }
import ./helpers { squeeze }
import ./sales { Sale }

fn Forecourt.start(
  edit self,
  address: Address,
  grade: Grade,
  authorization: Authorization = Authorization { limit: 999_999 },
) {
  @pump(address).authorize(authorization)
  squeeze(edit self, address, grade)
}

fn Forecourt.sale(self, address: Address) -> Sale {
  :fueling(sale) | :finished(sale, _) = @pump(address).phase else panic("there's no sale")
  sale
}

fn Forecourt.grades_on_sale(self, address: Address) -> List<Int> {
  Grade.all
    .filter(grade => @supply.obstacle(@pump(address), grade) is none)
    .map(grade => grade.octane)
}

// How far a sale's high-octane fuel is above its share, in millilitres.
fn richness(sale: Sale) -> Int {
  (3 * sale.fuel.high - sale.grade.high_thirds * sale.volume()) / 3
}

test "other customers draw down the pressure, and a blend dips, recovers and runs slower" {
  var forecourt = Forecourt {}
  forecourt.start(1, :plus)
  forecourt.advance(50)
  for address in 2..=pump_count { forecourt.start(address, :premium) }

  forecourt.advance(1)
  expect richness(forecourt.sale(1)) < -5

  forecourt.advance(50)
  expect forecourt.supply.high.pressure < 80 and forecourt.supply.low.pressure > 280
  expect richness(forecourt.sale(1)).abs() <= 1

  before = forecourt.sale(1).volume()
  forecourt.advance(10)
  expect 300 <= forecourt.sale(1).volume() - before <= 400
}

test "a full forecourt with healthy pipes never loses a blend" (
  grades: [Grade; pump_count],
  first_wave: Address,
) {
  var forecourt = Forecourt {}
  for index, grade in grades {
    if index == first_wave { forecourt.advance(10) }
    forecourt.start(index + 1, grade, Authorization { limit: 300 + 10 * index })
  }

  forecourt.advance(250)
  expect forecourt.pumps.all(
    pump => pump.phase is :finished(sale, :limit) and richness(sale).abs() <= 1
  )
}

test "a weak pipe holds a blend for one customer, and loses it when others draw on it" {
  var forecourt = Forecourt {}
  forecourt.supply.high.set_head(8)
  forecourt.start(1, :midgrade)
  forecourt.start(2, :regular)
  forecourt.advance(600)
  expect forecourt.pump(1).phase is :fueling(_)

  for address in 3..=pump_count { forecourt.start(address, :premium) }
  forecourt.advance(60)
  expect forecourt.pump(1).phase is :finished(_, :blend)
  expect forecourt.pump(2).phase is :fueling(_)
  expect forecourt.grades_on_sale(1) == [87, 91, 93]
  expect forecourt.grades_on_sale(2) == [87, 89, 91, 93]
}

// Starts a sale whose authorization buys `volume`, at the highest price.
fn Forecourt.start_small(edit self, address: Address, grade: Grade, volume: Int) {
  @pump(address).set_price(grade, 9999)
  @start(address, grade, Authorization { limit: volume })
}

// At 3 kPa a pipe can pass a millilitre, but only until a valve opens.
test "a blend whose pipe gives nothing lands or is stopped, however near its limit it is" {
  (grade, fuel) = (each(Grade.midgrade, Grade.plus), each(Fuel.all))
  (head, ticks_before) = (each(0, 2, 3), each(0, 1, 2))
  for volume in 1..=130 {
    var forecourt = Forecourt {}
    forecourt.start_small(1, grade, volume)
    forecourt.advance(ticks_before)
    forecourt.supply.pipe(fuel).set_head(head)
    forecourt.advance(150)
    expect forecourt.pump(1).phase is :finished(_, :limit | :blend)

    // So little fuel can't take a blend out of tolerance.
    if volume <= 37 { expect forecourt.pump(1).phase is :finished(_, :limit) }
  }
}

test "a blend with a dead pipe lands on a preset only within tolerance" {
  var forecourt = Forecourt {}
  preset = each(75, 76)
  forecourt.supply.high.set_head(0)
  forecourt.start(1, :midgrade, Authorization { limit: 5000, preset })
  forecourt.advance(100)
  expect forecourt.pump(1).phase
    == :finished(forecourt.sale(1), if preset == 75 { :preset } else { :blend })
  expect forecourt.sale(1).fuel == Mix { low: 75 }
}

type SmallVolume = Int where 1 <= it <= 60
type WeakHead = Int where 0 <= it <= 24

// Whatever the valves do, a pipe keeps at least a fifth of its head, and 3 kPa passes a millilitre.
test "on weak pipes and a busy forecourt, a sale ends if any of its fuels can flow" (
  customers: List<(Grade, SmallVolume)>,
  low_head: WeakHead,
  high_head: WeakHead,
) {
  var forecourt = Forecourt {}
  forecourt.supply.low.set_head(low_head)
  forecourt.supply.high.set_head(high_head)
  served = customers.first_items(pump_count)
  for index, (grade, volume) in served { forecourt.start_small(index + 1, grade, volume) }

  forecourt.advance(300)
  for index, (grade, _) in served {
    can_flow = Fuel.all.any(fuel => grade.needs(fuel) and forecourt.supply.pipe(fuel).pressure >= 3)
    if can_flow {
      expect forecourt.pump(index + 1).phase is :finished(_, :limit | :blend)
    }
  }
}

test "a barred grade is like no authorization, to the pipes, a leak and the other customers" {
  grade = each(Grade.all)
  var unauthorized = Forecourt {}
  for fuel in Fuel.all { unauthorized.supply.pipe(fuel).set_leak(6_000) }
  if each(false, true) { unauthorized.start(2, :plus) }
  squeeze(edit unauthorized, 1, grade)

  var allowed = [true; 4], barred = copy unauthorized
  allowed[Int(grade)] = false
  authorization = Authorization { limit: 1000, grades: allowed }
  barred.pump(1).authorize(authorization)
  barred.advance(50)
  unauthorized.advance(50)

  unauthorized.pump(1).authorize(authorization)
  expect barred == unauthorized
}

type Holdup = hung | no_trigger | barred | dead_pipe | empty_tank | leak | locked | spent

test "whatever keeps the fuel from flowing, an authorization expires on time, as by a stop" {
  var forecourt = Forecourt {}
  holdup = each(Holdup.all)
  match holdup {
    :hung | :no_trigger | :barred => {}
    :dead_pipe => forecourt.supply.low.set_head(0)
    :empty_tank => forecourt.supply.low.set_stock(0)
    :leak => {
      forecourt.supply.low.set_leak(500)
      forecourt.advance(160)
    }
    :locked | :spent => {
      if holdup is :locked { forecourt.supply.high.set_head(0) }
      forecourt.start(1, :midgrade, Authorization { limit: 100 })
      forecourt.advance(100)
      _ = forecourt.pump(1).collect(1)
      if holdup is :locked { forecourt.pump(1).hang_up() }
    }
  }

  if holdup is not :hung | :spent {
    forecourt.lift(1, if holdup is :locked { :midgrade } else { :regular })
  }

  if holdup is not :hung | :no_trigger { forecourt.pump(1).set_trigger(3) }
  grades = [holdup is not :barred, true, true, true]
  forecourt.pump(1).authorize(Authorization { limit: 1000, grades, ticks_left: 20 })
  forecourt.advance(19)
  expect forecourt.pump(1).phase is :authorized(_)

  var stopped = copy forecourt.pump(1)
  stopped.stop()
  forecourt.advance(1)
  expect forecourt.pump(1) == stopped
}

test "working the nozzle doesn't put off an expiry" {
  var forecourt = Forecourt {}
  forecourt.pump(1).authorize(Authorization { limit: 1000, ticks_left: 10 })
  for _ in 0..10 {
    expect forecourt.pump(1).phase is :authorized(_)
    squeeze(edit forecourt, 1, :plus)
    forecourt.pump(1).hang_up()
    forecourt.advance(1)
  }

  expect forecourt.pump(1) == Pump()
}

test "a sale that has begun never expires, however long it pauses" {
  var forecourt = Forecourt {}
  forecourt.start(1, :regular, Authorization { limit: 1000, ticks_left: 1 })
  forecourt.advance(1)
  forecourt.pump(1).set_trigger(none)
  forecourt.advance(36_000)
  expect forecourt.pump(1).phase is :fueling(_)
}

test "a tank that runs dry ends the sales that need it, and no others" {
  var forecourt = Forecourt {}
  forecourt.supply.high.set_stock(1000)
  for index, grade in Grade.all { forecourt.start(index + 1, grade) }

  forecourt.advance(20)
  expect forecourt.pump(1).phase is :fueling(_)
  for address in 2..=4 {
    expect forecourt.pump(address).phase is :finished(_, :supply)
  }

  expect [2, 3, 4].sum(address => forecourt.sale(address).fuel.high) == 1000
  expect forecourt.grades_on_sale(5) == [87]

  // A customer who chooses such a grade gets nothing until the tanker has been.
  forecourt.start(5, :midgrade)
  forecourt.advance(20)
  expect forecourt.pump(5).phase is :authorized(_)
  forecourt.supply.high.set_stock(1_000_000)
  forecourt.advance(20)
  expect forecourt.pump(5).phase is :fueling(_)
}

test "the pumps with the lowest addresses get a tank's last fuel" {
  var forecourt = Forecourt {}
  for address in [30, 9, 4] { forecourt.start(address, :regular) }
  forecourt.advance(10)
  before = forecourt
  forecourt.supply.low.set_stock(100)
  forecourt.advance(2)
  expect [4, 9, 30].map(address => forecourt.sale(address).volume() - before.sale(address).volume())
    == [66, 34, 0]
}

test "a leak test ends 16 s after the last customer, and fails from 190 mL a minute" {
  (leak, verdict) = each(
    (0, pipes.Verdict.passed),
    (189, pipes.Verdict.passed),
    (190, pipes.Verdict.failed),
    (100_000, pipes.Verdict.failed),
  )
  var forecourt = Forecourt {}
  forecourt.supply.low.set_leak(leak)
  forecourt.supply.low.set_head(each(100, 400))
  forecourt.advance(159)
  expect forecourt.supply.low.verdict is :untested
  forecourt.advance(1)
  expect forecourt.supply.low.verdict == verdict
  expect forecourt.supply.high.verdict is :passed
}

test "a customer cuts a leak test short and is served, and it starts over when they leave" {
  var forecourt = Forecourt {}
  forecourt.supply.low.set_leak(6_000)
  forecourt.advance(159)
  expect forecourt.supply.low.is_testing()

  forecourt.start(1, :midgrade, Authorization { limit: 1000 })
  forecourt.advance(1000)
  expect forecourt.pump(1).phase is :finished(_, :limit)
  expect forecourt.supply.low.verdict is :untested

  // Neither the uncollected sale nor an unused authorization holds it up.
  forecourt.pump(1).hang_up()
  forecourt.pump(2).authorize(Authorization { limit: 500 })
  forecourt.advance(160)
  expect forecourt.grades_on_sale(2) == [93]
}

test "a nozzle that's lifted and hung up between ticks starts the 10 s wait over" {
  var forecourt = Forecourt {}
  forecourt.advance(each(1, 99, 100, 159, 160, 1000))
  forecourt.lift(pump_count, :premium)
  forecourt.pump(pump_count).hang_up()
  forecourt.advance(99)
  expect not forecourt.supply.low.is_testing() and not forecourt.supply.high.is_testing()
  forecourt.advance(1)
  expect forecourt.supply.low.is_testing() and forecourt.supply.high.is_testing()
}

test "a change to a tank or its pipe starts that pipe's test over, and not the other's" {
  var forecourt = Forecourt {}
  forecourt.advance(each(50, 130, 160))
  other = forecourt.supply.high
  match each(0..3) {
    0 => forecourt.supply.low.set_stock(5_000)
    1 => forecourt.supply.low.set_head(200)
    else => forecourt.supply.low.set_leak(10)
  }

  expect forecourt.supply.high == other
  forecourt.advance(99)
  expect not forecourt.supply.low.is_testing()
  forecourt.advance(1)
  expect forecourt.supply.low.is_testing()
}

test "a restart keeps a leak test running, unless it was saved with a nozzle up" {
  var forecourt = Forecourt {}
  forecourt.advance(130)
  forecourt.restart()
  expect forecourt.supply.low.is_testing()

  forecourt.pump(1).lift(:regular)
  forecourt.restart()
  expect not forecourt.supply.low.is_testing() and not forecourt.supply.high.is_testing()
}

test "a pipe that can't be brought up to pressure isn't tested, and stays shut" {
  var forecourt = Forecourt {}
  forecourt.supply.low.set_leak(500)
  forecourt.advance(160)
  forecourt.supply.low.set_leak(0)
  if each(false, true) {
    forecourt.supply.low.set_head(99)
  } else {
    forecourt.supply.low.set_stock(0)
  }

  forecourt.advance(1000)
  expect forecourt.supply.low.is_shut()
}

test "a leak drains the tank while fuel is being drawn, and no meter counts it" {
  var forecourt = Forecourt {}
  forecourt.supply.low.set_leak(100)
  forecourt.start(1, :regular)
  forecourt.advance(600)
  expect forecourt.supply.low.stock == 20_000_000 - forecourt.sale(1).volume() - 100
}
