// Tries the built server, for what a simulation can't show: real sockets, a real disk, real time
// and the largest requests.
import exec
import tasks
import ./replies { field }
import ./servers { Server, ask, start }

const pump_count = 32
const octanes = [87, 89, 91, 93]

fn start_every_pump(server: Server, limit: Int, terms: Str = "") {
  for pump in 1..=pump_count {
    _ = ask(server.register, "{pump} AUTH {limit} {terms}")
    _ = ask(server.rig, "{pump} LIFT {octanes[pump % 4]}")
    _ = ask(server.rig, "{pump} SQUEEZE 3")
  }
}

// Every pump sells the largest amount, in the largest steps of time.
fn sell_the_most(server: Server) {
  for fuel in ["low", "high"] { _ = ask(server.rig, "* STOCK {fuel} 100000000") }
  for octane in octanes { _ = ask(server.register, "* PRICE {octane} 1999") }
  start_every_pump(server, 999_999)

  began = Clock.monotonic()
  for _ in 0..5 { _ = ask(server.rig, "* ADVANCE 3600000") }
  Console.print("five hours of a full forecourt took {Clock.monotonic() - began}")

  for pump in 1..=pump_count {
    sale = ask(server.register, "{pump} COLLECT 1")
    if field(sale, "amount") != 999_999 { panic("a sale didn't land: {sale}") }
    _ = ask(server.rig, "{pump} HANG")
  }
}

// Every pump waits out the longest expiry, and then sells the largest preset at the lowest price.
fn sell_on_the_largest_terms(server: Server) {
  terms = "preset=9999999 grades=93,91,89,87 discount=9999 expires=3600"
  for pump in 1..=pump_count { _ = ask(server.register, "{pump} AUTH 999999 {terms}") }
  _ = ask(server.rig, "* ADVANCE 3599900")
  if field(ask(server.register, "{pump_count} POLL"), "expires") != 1 { panic("time was lost") }
  _ = ask(server.rig, "* ADVANCE 100")

  // The tanks hold too little for all of those sales, so they're filled every hour.
  start_every_pump(server, 999_999, terms)
  for _ in 0..8 {
    for fuel in ["low", "high"] { _ = ask(server.rig, "* STOCK {fuel} 100000000") }
    _ = ask(server.rig, "* ADVANCE 3600000")
  }

  for pump in 1..=pump_count {
    sale = ask(server.register, "{pump} COLLECT 3")
    has_landed = sale.contains(" volume=9999999 amount=1000 ") and sale.ends_with("end=preset\n")
    if not has_landed { panic("a sale didn't land: {sale}") }
  }
}

// Every pump begins a sale of a dollar, and has its limit raised to the largest amount.
fn raise_to_the_most(server: Server) {
  for pump in 1..=pump_count { _ = ask(server.rig, "{pump} HANG") }
  for fuel in ["low", "high"] { _ = ask(server.rig, "* STOCK {fuel} 100000000") }
  start_every_pump(server, 100)
  _ = ask(server.rig, "* ADVANCE 500")
  for pump in 1..=pump_count { _ = ask(server.register, "{pump} LIMIT 999999") }
  for _ in 0..5 { _ = ask(server.rig, "* ADVANCE 3600000") }

  for pump in 1..=pump_count {
    sale = ask(server.register, "{pump} COLLECT 4")
    if field(sale, "amount") != 999_999 { panic("a sale didn't land: {sale}") }
  }
}

fn main() {
  manual = start("manual")
  sell_the_most(manual)
  if exec.stop(manual.process, :term, 10s) is not :exited(0) { panic("it didn't stop cleanly") }

  // Every pump runs in real time, until the server is killed.
  real = start("real")
  start_every_pump(real, 999_999)
  while not ask(real.register, "{pump_count} POLL").contains("fueling") { _ = tasks.sleep(100ms) }
  _ = tasks.sleep(1s)
  seen = field(ask(real.register, "1 POLL"), "volume")
  _ = exec.stop(real.process, :kill, 10s)

  after = start("manual")
  var sold = 0
  for pump in 1..=pump_count {
    sale = ask(after.register, "{pump} COLLECT 2")
    if not sale.ends_with("end=power\n") { panic("a sale outlived the kill: {sale}") }
    if pump == 1 and field(sale, "volume") < seen { panic("fuel that was reported has been lost") }

    totals = ask(after.register, "{pump} TOTALS {field(sale, "grade")}")
    if field(totals, "amount") != 999_999 + field(sale, "amount") {
      panic("wrong totals: {totals}")
    }

    sold += field(totals, "volume")
    _ = ask(after.rig, "{pump} HANG")
  }

  left = field(ask(after.register, "* TANK low"), "stock")
    + field(ask(after.register, "* TANK high"), "stock")
  if sold + left != 200_000_000 { panic("the totals don't match the tanks") }

  sell_on_the_largest_terms(after)
  raise_to_the_most(after)
  if exec.stop(after.process, :term, 10s) is not :exited(0) { panic("it didn't stop cleanly") }
}
