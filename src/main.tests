// These tests run the real main on a simulated network, disk and clock.
import tasks
import server/scenarios { becomes_true, checkpoint, wait, write_bytes, write_file }
import /test/replies { field }
import ./scenes/clients { fill, play, register, rig, send, send_together, start_fueling }
import ./scenes/disks { DiskState, set_disk }
import ./scenes/servers { Stop, reconnect, restart, start_server, stop_server, with_server }

with scenarios, disks.Truncating = disks.Switch()

test "a price is set at one pump or at all of them, and survives a power failure" {
  with_server(() => {
    expect register("* PRICE 87 1500") == "* OK"
    expect register("2 PRICE 93 2000") == "2 OK"

    restart(:power_loss)
    expect register("2 PRICES") == "2 OK 87=1500 89=1699 91=1799 93=2000"
    expect register("32 PRICES") == "32 OK 87=1500 89=1699 91=1799 93=1899"
  })
}

test "a shutdown doesn't wait for an idle client" {
  with_server(() => {
    expect register("1 PRICE 87 1500") == "1 OK"
    since = checkpoint()
    stop_server(:sigterm)
    expect since.exit_codes() == [0]
    expect checkpoint().at - since.at < 1000
  })
}

test "a shutdown answers a command that's waiting for the clock to catch up" {
  with_server("real", () => {
    start_fueling(1, 87, 5000)
    set_disk(:slow(400ms))
    wait(1s)
    since = checkpoint()
    expect write_bytes("register", "1 STOP\n", 10ms).bytes() == ""
    stop_server(:sigterm)
    expect write_bytes("register", "", 1s).bytes() == "1 OK\n"
    expect since.exit_codes() == [0]
  })
}

test "a power failure ends a running sale, and keeps held sales and unused authorizations" {
  with_server(() => {
    start_fueling(1, 89, 5000)
    start_fueling(2, 93, 100)
    expect register("3 AUTH 700") == "3 OK"
    play(["* ADVANCE 10000"])
    running = register("1 POLL")
    held = register("2 POLL")

    restart(:power_loss)
    expect register("1 POLL") == running.replace("fueling", "finished") + " end=power"
    expect register("2 POLL") == held
    expect register("3 POLL") == "3 OK authorized nozzle=down limit=700"
    expect field(register("1 TOTALS 89"), "volume") == field(running, "volume")
  })
}

// The data folder of a build whose authorizations were only an amount. Pump 1 was authorized, pump
// 2 held a sale, and pump 3 was fueling.
const data_before_terms = embed "../test/before_terms/"

test "data that was saved before authorizations had terms still opens" {
  with_server(() => {
    stop_server(:sigterm)
    for (name, contents) in data_before_terms { write_file("data/{name}", contents) }
    start_server()

    expect register("2 COLLECT 1")
      == "2 OK sale=1 grade=93 price=1899 limit=100 volume=527 amount=100 low=0 high=527 end=limit"
    expect register("3 POLL")
      .ends_with("price=1699 limit=5000 volume=6594 amount=1120 low=4396 high=2198 end=power")
    expect register("3 TOTALS 89") == "3 OK sales=1 volume=6594 amount=1120"

    play(["* ADVANCE 3600000"])
    expect register("1 POLL") == "1 OK authorized nozzle=down limit=700"
    play(["1 LIFT 93", "1 SQUEEZE 3", "* ADVANCE 60000"])

    restart(:power_loss)
    expect register("1 COLLECT 1")
      == "1 OK sale=1 grade=93 price=1899 limit=700 volume=3686 amount=700 low=0 high=3686 end=limit"
  })
}

// This runs many times, each with a different fault inside `simulate`: a crash, a power loss, a
// full disk or a failed sync, at each write and sync in turn.
test "whatever fails, a sale is counted once, and matches what left the tank" {
  with_server(() => {
    start_fueling(1, 87, 500)
    play(["* ADVANCE 1000"])
    reply = simulate(() => {
      _ = rig("* ADVANCE 60000")
      register("1 COLLECT 1")
    })

    reconnect()

    // If the sale was handed over, it's gone. If it's still there, it can be collected.
    expect register("1 STOP") == "1 OK"
    status = register("1 POLL")
    if reply.starts_with("1 OK") { expect status == "1 OK idle nozzle=up" }
    sale = if status.starts_with("1 OK finished") { register("1 COLLECT 1") } else { reply }

    totals = register("1 TOTALS 87")
    expect field(totals, "sales") == 1
    expect field(totals, "volume") == 20_000_000 - field(register("* TANK low"), "stock")
    if sale.starts_with("1 OK") {
      expect totals == "1 OK sales=1 volume={field(sale, "volume")} amount={field(sale, "amount")}"
    }
  })
}

// At this price the sale has just what 81 cents buy, so that limit ends it, and the other doesn't.
test "whatever fails, a running sale keeps a limit that was accepted, and is counted once" {
  with_server(() => {
    limit = each(81, 2000)
    expect register("1 PRICE 87 2500") == "1 OK"
    start_fueling(1, 87, 500)
    play(["* ADVANCE 500"])
    reply = simulate(() => register("1 LIMIT {limit}"))
    reconnect()

    expect register("1 STOP") == "1 OK"
    sale = register("1 COLLECT 1")
    expect field(sale, "limit") == limit or (field(sale, "limit") == 500 and reply != "1 OK")
    expect sale.ends_with("end=limit") == (field(sale, "limit") == 81)
    expect register("1 TOTALS 87") == "1 OK sales=1 volume=324 amount=81"
  })
}

test "of requests that are sent together, a crash loses the reply to one change at most" {
  with_server(() => {
    pumps = [1, 2, 3, 4, 5, 6]
    for pump in pumps { start_fueling(pump, 87, 100) }
    play(["* ADVANCE 10000"])

    set_disk(:slow(1s))
    replies = send_together(pumps.map(pump => "{pump} COLLECT 1"), each(2500ms, 4500ms))
    restart(:power_loss)

    received = replies.count(reply => reply.ends_with("end=limit"))
    gone = pumps.count(pump => register("{pump} POLL") == "{pump} OK idle nozzle=up")
    expect 0 < gone < pumps.size
    expect received <= gone <= received + 1
  })
}

test "a poll doesn't deny an authorization that a restart may bring in" {
  with_server(() => {
    set_disk(:broken)
    expect register("1 AUTH 5000") == "1 ERR down"
    expect register("1 POLL") == "1 ERR down"
    wait(5s)
    expect register("1 POLL") == "1 ERR down"

    restart(:sigterm)
    status = register("1 POLL")
    expect status is "1 OK idle nozzle=down" | "1 OK authorized nozzle=down limit=5000"
    restart(:sigterm)
    expect register("1 POLL") == status
  })
}

test "a change that's plainly refused leaves an earlier one in doubt" {
  with_server(() => {
    expect register("2 AUTH 1000") == "2 OK"
    set_disk(:broken)
    for _ in 0..2 {
      expect register("2 LIMIT 5000") == "2 ERR down"
      expect register("2 POLL") == "2 ERR down"
    }

    restart(:kill)
    expect register("2 POLL") is "2 OK authorized nozzle=down limit=1000"
      | "2 OK authorized nozzle=down limit=5000"
  })
}

test "a sale whose collection is in doubt is counted once" {
  with_server(() => {
    expect register("3 AUTH 1000") == "3 OK"
    fill(3, 87)
    set_disk(:broken)
    for request in ["3 COLLECT 1", "3 POLL"] { expect register(request) == "3 ERR down" }
    restart(each(Stop.all))
    expect register("3 TOTALS 87") == "3 OK sales=1 volume=6254 amount=1000"
  })
}

test "while a change is in doubt, every valid query from anyone is told so" {
  with_server(() => {
    set_disk(:broken)
    expect rig("* STOCK low 5000000") == "* ERR down"
    for (request, reply) in [
      ("4 POLL", "4 ERR down"),
      ("4 PRICES", "4 ERR down"),
      ("4 GRADES", "4 ERR down"),
      ("4 TOTALS 87", "4 ERR down"),
      ("* TANK low", "* ERR down"),
      ("33 POLL", "33 ERR address"),
      ("4 TOTALS 88", "4 ERR args"),
      ("4 HELLO", "? ERR unknown"),
    ] {
      expect send("newcomer", request) == reply
    }
  })
}

test "polls alone are answered again once the disk recovers, and a kill doesn't change the answer" {
  with_server(each("manual", "real"), () => {
    set_disk(:broken)
    expect register("5 AUTH 5000") == "5 ERR down"
    wait(each(0s, 2m))
    expect register("5 POLL") == "5 ERR down"

    set_disk(:healthy)
    var status = ""
    expect becomes_true(5s, () => {
      status = register("5 POLL")
      status != "5 ERR down"
    })

    expect status.starts_with("5 OK ")
    restart(:kill)
    expect register("5 POLL") == status
  })
}

test "a poll is answered as soon as a command has been, even with a refusal" {
  with_server(() => {
    set_disk(:broken)
    expect register("5 AUTH 5000") == "5 ERR down"
    wait(each(0ms, 70ms, 140ms))
    set_disk(:healthy)
    (request, reply) = each(("6 AUTH 100", "6 OK"), ("6 LIMIT 100", "6 ERR nosale"))
    expect send_together([request, "5 POLL"], 1s) == [reply, "5 OK idle nozzle=down"]
  })
}

test "a disk that's only full leaves nothing in doubt" {
  with_server(() => {
    expect register("6 AUTH 700") == "6 OK"
    set_disk(:full)
    expect register("6 LIMIT 900") == "6 ERR down"
    expect register("6 POLL") == "6 OK authorized nozzle=down limit=700"
    restart(each(Stop.all))
    expect register("6 POLL") == "6 OK authorized nozzle=down limit=700"
  })
}

test "a tick can be in doubt too, and the sale lands once the disk recovers" {
  with_server("real", () => {
    start_fueling(7, 87, 1000)
    wait(1s)
    set_disk(:broken)
    wait(1s)
    expect register("7 POLL") == "7 ERR down"

    set_disk(:healthy)
    wait(20s)
    expect register("7 POLL")
      == "7 OK finished nozzle=up sale=1 grade=87 price=1599 limit=1000"
        + " volume=6254 amount=1000 low=6254 high=0 end=limit"
    expect register("7 TOTALS 87") == "7 OK sales=1 volume=6254 amount=1000"
  })
}

// Each of these changes something that `look` shows, if pump 1 is ready for it.
table Command | port: Literal | request: Literal {
  authorize   | "register"    | "1 AUTH 1000 expires=3600"
  raise_limit | "register"    | "1 LIMIT 2000"
  stop        | "register"    | "1 STOP"
  collect     | "register"    | "1 COLLECT 1"
  reprice     | "register"    | "* PRICE 87 2000"
  lift        | "rig"         | "1 LIFT 87"
  hang_up     | "rig"         | "1 HANG"
  advance     | "rig"         | "* ADVANCE 5000"
  drain       | "rig"         | "* STOCK high 0"
}

type Stage = idle | authorized | fueling | finished

fn reach(stage: Stage) {
  match stage {
    :idle => {}
    :authorized => expect register("1 AUTH 1000") == "1 OK"
    :fueling | :finished => {
      start_fueling(1, 87, 1000)
      play([if stage is :fueling { "* ADVANCE 1000" } else { "* ADVANCE 60000" }])
    }
  }
}

// The replies to each kind of query, of which any may be ERR down.
data View { status: Text, totals: Text, low_tank: Text, others: List<Text> }

fn look() -> View {
  View {
    status: register("1 POLL"),
    totals: register("1 TOTALS 87"),
    low_tank: register("* TANK low"),
    others: ["1 PRICES", "1 GRADES", "* TANK high"].map(query => register(query)),
  }
}

fn View.replies(self) -> List<Text> { [@status, @totals, @low_tank] + @others }
fn View.is_answered(self) -> Bool { @replies().all(reply => reply.contains(" OK ")) }

// A restart has to keep whatever was answered, though it ends a running sale and so counts it.
fn check_restart(stop: Stop) {
  before = look()
  restart(stop)
  after = look()
  expect after.is_answered()
  expect field(after.totals, "volume") == 20_000_000 - field(after.low_tank, "stock")

  was_fueling = before.status.starts_with("1 OK fueling")
  for i, reply in before.replies() {
    if reply.ends_with(" ERR down") { continue }
    if was_fueling and reply == before.status {
      expect after.status == reply.replace("fueling", "finished") + " end=power"
    } else if was_fueling and reply == before.totals {
      for name in ["volume", "amount"] {
        expect field(after.totals, name) == field(reply, name) + field(before.status, name)
      }
    } else {
      expect after.replies()[i] == reply
    }
  }
}

type SpellDisk = DiskState where it is :healthy | :full | :cannot_sync | :broken

// The disk gets into a state, and commands are sent. Then the server may be restarted.
data Spell { disk: SpellDisk, commands: List<Command>, stop: Stop? }

test "whatever the disk does, a restart keeps all that queries showed, and the sales add up" (
  stage: Stage,
  spells: [Spell; 3],
) {
  with_server(() => {
    reach(stage)
    var has_failed_to_sync = false
    for spell in spells {
      set_disk(spell.disk, optional: true)
      can_sync = spell.disk is :healthy | :full
      if can_sync and has_failed_to_sync {
        wait(5s)
        has_failed_to_sync = false
      }

      for command in spell.commands.first_items(3) {
        reply = send(command.port, command.request)
        if reply.ends_with(" ERR down") and not can_sync { has_failed_to_sync = true }
      }

      // A server that never answered would keep the other rule.
      if not has_failed_to_sync { expect look().is_answered() }
      if spell.stop is some(stop) {
        check_restart(stop)
        has_failed_to_sync = false
      }
    }

    check_restart(:kill)
  })
}

test "whatever the disk does to the real clock, a restart keeps the fuel that a poll showed" {
  with_server("real", () => {
    start_fueling(1, 87, 5000)
    wait(1s)
    disk = each(DiskState.full, DiskState.cannot_sync, DiskState.broken)
    set_disk(disk)
    wait(1s)
    status = register("1 POLL")
    restart(each(Stop.all))
    if disk is :full or status != "1 ERR down" {
      expect register("1 POLL") == status.replace("fueling", "finished") + " end=power"
    }
  })
}

// One register's save may end well just as another's fails.
test "when registers race and a save fails, a restart keeps what each was told" {
  with_server(() => {
    set_disk(:cannot_truncate)
    replies = simulate(only: [:error], () => {
      told = tasks.map_index(3, i => {
        wait(1ms * i)
        ["AUTH 100", "POLL"].map(request => send("register-{i}", "{i + 1} {request}"))
      })

      stop_server(:kill)
      set_disk(:healthy)
      told
    })

    start_server()
    for i, told in replies {
      status = register("{i + 1} POLL")
      expect told[1] == status or told[1] == "{i + 1} ERR down"
      if told[0] == "{i + 1} OK" {
        expect status == "{i + 1} OK authorized nozzle=down limit=100"
      }
    }
  })
}
