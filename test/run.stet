// Tries the built server, for what a simulation can't show: real sockets, a real disk, real time
// and the largest requests.
//
// It runs in an empty folder, with the program's path in PROGRAM and a free port in PORT.
import exec
import net
import settings
import tasks

const pump_count = 32
const octanes = [87, 89, 91, 93]

type Server { process: exec.Child, register: net.Conn, rig: net.Conn }

fn start(clock: Str) -> Server {
  program = Env.get("PROGRAM") else panic("PROGRAM isn't set")
  port = settings.port("PORT") else panic("PORT isn't set")
  rig_port = net.Port.of(Int(port) + 1) else panic("PORT is too high")
  command = exec.any_program(program, [
    "--listen",
    "127.0.0.1:{port}",
    "--rig",
    "127.0.0.1:{rig_port}",
    "--clock",
    clock,
  ])
  :started(process) = exec.start(command, exec.Start { output: :pipe, error: :inherit })
    else panic("the server didn't start")

  output = Exec.stream(process, :output) else panic("the server has no output")
  var printed = List<u8>()
  while printed.count(c => c == '\n') < 2 {
    printed.extend(output.next() else panic("the server didn't listen on both ports"))
  }

  Server {
    process,
    register: net.connect("127.0.0.1", port),
    rig: net.connect("127.0.0.1", rig_port),
  }
}

// Returns the reply, which has to be an OK.
fn ask(connection: net.Conn, request: Str) -> Text {
  connection.add("{request}\n".bytes)
  var received = List<u8>()
  while not received.ends_with("\n") {
    received.extend(connection.next() else panic("no reply to {request}"))
  }

  reply = received.utf8_lossy()
  if reply.words().get(1) != "OK" { panic("{request} got {reply}") }
  reply
}

// Returns the number after `name=` in a reply.
fn field(reply: Str, name: Str) -> Int {
  word = reply.words().first_where(each => each.starts_with("{name}=")) else panic("no {name}")
  word.trim_prefix("{name}=").to_int() else panic("{name} isn't a number")
}

fn Server.start_every_pump(self, limit: Int, terms: Str = "") {
  for pump in 1..=pump_count {
    _ = ask(@register, "{pump} AUTH {limit} {terms}")
    _ = ask(@rig, "{pump} LIFT {octanes[pump % 4]}")
    _ = ask(@rig, "{pump} SQUEEZE 3")
  }
}

// Every pump sells the largest amount, in the largest steps of time.
fn sell_the_most(server: Server) {
  for fuel in ["low", "high"] { _ = ask(server.rig, "* STOCK {fuel} 100000000") }
  for octane in octanes { _ = ask(server.register, "* PRICE {octane} 1999") }
  server.start_every_pump(999_999)

  began = Clock.monotonic()
  for _ in 0..5 { _ = ask(server.rig, "* ADVANCE 3600000") }
  Console.print("five hours of a full forecourt took {Clock.monotonic() - began}")

  for pump in 1..=pump_count {
    sale = ask(server.register, "{pump} COLLECT 1")
    if field(sale, "amount") != 999_999 { panic("a sale didn't land: {sale}") }
    _ = ask(server.rig, "{pump} HANG")
  }
}

// Every pump waits out the longest expiry, and then sells the largest preset at the lowest price.
fn sell_on_the_largest_terms(server: Server) {
  terms = "preset=9999999 grades=93,91,89,87 discount=9999 expires=3600"
  for pump in 1..=pump_count { _ = ask(server.register, "{pump} AUTH 999999 {terms}") }
  _ = ask(server.rig, "* ADVANCE 3599900")
  if field(ask(server.register, "{pump_count} POLL"), "expires") != 1 { panic("time was lost") }
  _ = ask(server.rig, "* ADVANCE 100")

  // The tanks hold too little for all of those sales, so they're filled every hour.
  server.start_every_pump(999_999, terms)
  for _ in 0..8 {
    for fuel in ["low", "high"] { _ = ask(server.rig, "* STOCK {fuel} 100000000") }
    _ = ask(server.rig, "* ADVANCE 3600000")
  }

  for pump in 1..=pump_count {
    sale = ask(server.register, "{pump} COLLECT 3")
    has_landed = sale.contains(" volume=9999999 amount=1000 ") and sale.ends_with("end=preset\n")
    if not has_landed { panic("a sale didn't land: {sale}") }
  }
}

// Every pump begins a sale of a dollar, and has its limit raised to the largest amount.
fn raise_to_the_most(server: Server) {
  for pump in 1..=pump_count { _ = ask(server.rig, "{pump} HANG") }
  for fuel in ["low", "high"] { _ = ask(server.rig, "* STOCK {fuel} 100000000") }
  server.start_every_pump(100)
  _ = ask(server.rig, "* ADVANCE 500")
  for pump in 1..=pump_count { _ = ask(server.register, "{pump} LIMIT 999999") }
  for _ in 0..5 { _ = ask(server.rig, "* ADVANCE 3600000") }

  for pump in 1..=pump_count {
    sale = ask(server.register, "{pump} COLLECT 4")
    if field(sale, "amount") != 999_999 { panic("a sale didn't land: {sale}") }
  }
}

fn main() {
  manual = start("manual")
  sell_the_most(manual)
  if exec.stop(manual.process, :term, 10s) is not :exited(0) { panic("it didn't stop cleanly") }

  // Every pump runs in real time, until the server is killed.
  real = start("real")
  real.start_every_pump(999_999)
  while not ask(real.register, "{pump_count} POLL").contains("fueling") { _ = tasks.sleep(100ms) }
  _ = tasks.sleep(1s)
  seen = field(ask(real.register, "1 POLL"), "volume")
  _ = exec.stop(real.process, :kill, 10s)

  after = start("manual")
  var sold = 0
  for pump in 1..=pump_count {
    sale = ask(after.register, "{pump} COLLECT 2")
    if not sale.ends_with("end=power\n") { panic("a sale outlived the kill: {sale}") }
    if pump == 1 and field(sale, "volume") < seen { panic("fuel that was reported has been lost") }

    totals = ask(after.register, "{pump} TOTALS {field(sale, "grade")}")
    if field(totals, "amount") != 999_999 + field(sale, "amount") {
      panic("wrong totals: {totals}")
    }

    sold += field(totals, "volume")
    _ = ask(after.rig, "{pump} HANG")
  }

  left = field(ask(after.register, "* TANK low"), "stock")
    + field(ask(after.register, "* TANK high"), "stock")
  if sold + left != 200_000_000 { panic("the totals don't match the tanks") }

  sell_on_the_largest_terms(after)
  raise_to_the_most(after)
  if exec.stop(after.process, :term, 10s) is not :exited(0) { panic("it didn't stop cleanly") }
}
