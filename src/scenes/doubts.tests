// A change is in doubt when the store can't say whether it was saved. Until that's settled, no
// query may give an answer that a restart could change.
import tasks
import server/scenarios { becomes_true, wait }
import /test/replies { field }
import ./clients { fill, play, register, rig, send, send_together, start_fueling }
import ./disks { DiskState, set_disk }
import ./servers { Stop, restart, start_server, stop_server, with_server }

with scenarios, disks.Truncating = disks.Switch()

test "a poll doesn't deny an authorization that a restart may bring in" {
  with_server(() => {
    set_disk(:broken)
    expect register("1 AUTH 5000") == "1 ERR down"
    expect register("1 POLL") == "1 ERR down"
    wait(5s)
    expect register("1 POLL") == "1 ERR down"

    restart(:sigterm)
    status = register("1 POLL")
    expect status is "1 OK idle nozzle=down" | "1 OK authorized nozzle=down limit=5000"
    restart(:sigterm)
    expect register("1 POLL") == status
  })
}

test "a change that's plainly refused leaves an earlier one in doubt" {
  with_server(() => {
    expect register("2 AUTH 1000") == "2 OK"
    set_disk(:broken)
    for _ in 0..2 {
      expect register("2 LIMIT 5000") == "2 ERR down"
      expect register("2 POLL") == "2 ERR down"
    }

    restart(:kill)
    expect register("2 POLL") is "2 OK authorized nozzle=down limit=1000"
      | "2 OK authorized nozzle=down limit=5000"
  })
}

test "a sale whose collection is in doubt is counted once" {
  with_server(() => {
    expect register("3 AUTH 1000") == "3 OK"
    fill(3, 87)
    set_disk(:broken)
    for request in ["3 COLLECT 1", "3 POLL"] { expect register(request) == "3 ERR down" }
    restart(each(Stop.all))
    expect register("3 TOTALS 87") == "3 OK sales=1 volume=6254 amount=1000"
  })
}

test "while a change is in doubt, every valid query from anyone is told so" {
  with_server(() => {
    set_disk(:broken)
    expect rig("* STOCK low 5000000") == "* ERR down"
    for (request, reply) in [
      ("4 POLL", "4 ERR down"),
      ("4 PRICES", "4 ERR down"),
      ("4 GRADES", "4 ERR down"),
      ("4 TOTALS 87", "4 ERR down"),
      ("* TANK low", "* ERR down"),
      ("33 POLL", "33 ERR address"),
      ("4 TOTALS 88", "4 ERR args"),
      ("4 HELLO", "? ERR unknown"),
    ] {
      expect send("newcomer", request) == reply
    }
  })
}

test "polls alone are answered again once the disk recovers, and a kill doesn't change the answer" {
  with_server(each("manual", "real"), () => {
    set_disk(:broken)
    expect register("5 AUTH 5000") == "5 ERR down"
    wait(each(0s, 2m))
    expect register("5 POLL") == "5 ERR down"

    set_disk(:healthy)
    var status = ""
    expect becomes_true(5s, () => {
      status = register("5 POLL")
      status != "5 ERR down"
    })

    expect status.starts_with("5 OK ")
    restart(:kill)
    expect register("5 POLL") == status
  })
}

test "a poll is answered as soon as a command has been, even with a refusal" {
  with_server(() => {
    set_disk(:broken)
    expect register("5 AUTH 5000") == "5 ERR down"
    wait(each(0ms, 70ms, 140ms))
    set_disk(:healthy)
    (request, reply) = each(("6 AUTH 100", "6 OK"), ("6 LIMIT 100", "6 ERR nosale"))
    expect send_together([request, "5 POLL"], 1s) == [reply, "5 OK idle nozzle=down"]
  })
}

test "a disk that's only full leaves nothing in doubt" {
  with_server(() => {
    expect register("6 AUTH 700") == "6 OK"
    set_disk(:full)
    expect register("6 LIMIT 900") == "6 ERR down"
    expect register("6 POLL") == "6 OK authorized nozzle=down limit=700"
    restart(each(Stop.all))
    expect register("6 POLL") == "6 OK authorized nozzle=down limit=700"
  })
}

test "a tick can be in doubt too, and the sale lands once the disk recovers" {
  with_server("real", () => {
    start_fueling(7, 87, 1000)
    wait(1s)
    set_disk(:broken)
    wait(1s)
    expect register("7 POLL") == "7 ERR down"

    set_disk(:healthy)
    wait(20s)
    expect register("7 POLL")
      == "7 OK finished nozzle=up sale=1 grade=87 price=1599 limit=1000"
        + " volume=6254 amount=1000 low=6254 high=0 end=limit"
    expect register("7 TOTALS 87") == "7 OK sales=1 volume=6254 amount=1000"
  })
}

test "whatever the disk does to the real clock, a restart keeps the fuel that a poll showed" {
  with_server("real", () => {
    start_fueling(1, 87, 5000)
    wait(1s)
    disk = each(DiskState.full, DiskState.cannot_sync, DiskState.broken)
    set_disk(disk)
    wait(1s)
    status = register("1 POLL")
    restart(each(Stop.all))
    if disk is :full or status != "1 ERR down" {
      expect register("1 POLL") == status.replace("fueling", "finished") + " end=power"
    }
  })
}

// One register's save may end well just as another's fails.
test "when registers race and a save fails, a restart keeps what each was told" {
  with_server(() => {
    set_disk(:cannot_truncate)
    replies = simulate(only: [:error], () => {
      told = tasks.map_index(3, i => {
        wait(1ms * i)
        ["AUTH 100", "POLL"].map(request => send("register-{i}", "{i + 1} {request}"))
      })

      stop_server(:kill)
      set_disk(:healthy)
      told
    })

    start_server()
    for i, told in replies {
      status = register("{i + 1} POLL")
      expect told[1] == status or told[1] == "{i + 1} ERR down"
      if told[0] == "{i + 1} OK" {
        expect status == "{i + 1} OK authorized nozzle=down limit=100"
      }
    }
  })
}

// ## Drawn commands, states of the disk and restarts

// Each of these changes something that `look` shows, if pump 1 is ready for it.
table Command | port: Literal | request: Literal {
  authorize   | "register"    | "1 AUTH 1000 expires=3600"
  raise_limit | "register"    | "1 LIMIT 2000"
  stop        | "register"    | "1 STOP"
  collect     | "register"    | "1 COLLECT 1"
  reprice     | "register"    | "* PRICE 87 2000"
  lift        | "rig"         | "1 LIFT 87"
  hang_up     | "rig"         | "1 HANG"
  advance     | "rig"         | "* ADVANCE 5000"
  drain       | "rig"         | "* STOCK high 0"
}

type Stage = idle | authorized | fueling | finished

fn reach(stage: Stage) {
  match stage {
    :idle => {}
    :authorized => expect register("1 AUTH 1000") == "1 OK"
    :fueling | :finished => {
      start_fueling(1, 87, 1000)
      play([if stage is :fueling { "* ADVANCE 1000" } else { "* ADVANCE 60000" }])
    }
  }
}

// The replies to each kind of query, of which any may be ERR down.
data View { status: Text, totals: Text, low_tank: Text, others: List<Text> }

fn look() -> View {
  View {
    status: register("1 POLL"),
    totals: register("1 TOTALS 87"),
    low_tank: register("* TANK low"),
    others: ["1 PRICES", "1 GRADES", "* TANK high"].map(query => register(query)),
  }
}

fn View.replies(self) -> List<Text> { [@status, @totals, @low_tank] + @others }
fn View.is_answered(self) -> Bool { @replies().all(reply => reply.contains(" OK ")) }

// A restart has to keep whatever was answered, though it ends a running sale and so counts it.
fn check_restart(stop: Stop) {
  before = look()
  restart(stop)
  after = look()
  expect after.is_answered()
  expect field(after.totals, "volume") == 20_000_000 - field(after.low_tank, "stock")

  was_fueling = before.status.starts_with("1 OK fueling")
  for i, reply in before.replies() {
    if reply.ends_with(" ERR down") { continue }
    if was_fueling and reply == before.status {
      expect after.status == reply.replace("fueling", "finished") + " end=power"
    } else if was_fueling and reply == before.totals {
      for name in ["volume", "amount"] {
        expect field(after.totals, name) == field(reply, name) + field(before.status, name)
      }
    } else {
      expect after.replies()[i] == reply
    }
  }
}

type SpellDisk = DiskState where it is :healthy | :full | :cannot_sync | :broken

// The disk gets into a state, and commands are sent. Then the server may be restarted.
data Spell { disk: SpellDisk, commands: List<Command>, stop: Stop? }

test "whatever the disk does, a restart keeps all that queries showed, and the sales add up" (
  stage: Stage,
  spells: [Spell; 3],
) {
  with_server(() => {
    reach(stage)
    var has_failed_to_sync = false
    for spell in spells {
      set_disk(spell.disk, optional: true)
      can_sync = spell.disk is :healthy | :full
      if can_sync and has_failed_to_sync {
        wait(5s)
        has_failed_to_sync = false
      }

      for command in spell.commands.first_items(3) {
        reply = send(command.port, command.request)
        if reply.ends_with(" ERR down") and not can_sync { has_failed_to_sync = true }
      }

      // A server that never answered would keep the other rule.
      if not has_failed_to_sync { expect look().is_answered() }
      if spell.stop is some(stop) {
        check_restart(stop)
        has_failed_to_sync = false
      }
    }

    check_restart(:kill)
  })
}
