// Lines, connections, and which requests each port takes.
import server/scenarios { connect_to, write_bytes }
import ./clients { play, register, rig, send, send_together }
import ./disks { DiskState, set_disk }
import ./servers { rig_port, with_server }

with scenarios, disks.Truncating = disks.Switch()

// ## Lines and connections

test "a refusal keeps the connection, and requests may be sent without waiting" {
  with_server(() => {
    reply = write_bytes("register", "33 PRICES\n1 PRICE 87 0\r\n1 PRICE 87 1\n", 1s)
    expect reply.bytes() == "33 ERR address\n1 ERR args\n1 OK\n"
  })
}

test "a poll's reply doesn't wait for a later request to be saved" {
  with_server(() => {
    set_disk(:slow(5s))
    expect send_together(["1 POLL", "1 AUTH 100"], 1s) == ["1 OK idle nozzle=down"]
  })
}

test "numbers may have leading zeros, and words may have tabs or several spaces between them" {
  with_server(() => {
    expect register("007\tAUTH  0500 preset=0100 grades=087") == "007 OK"
    expect register("7 POLL") == "7 OK authorized nozzle=down limit=500 preset=100 grades=87"
  })
}

test "a bad argument is reported before a bad address, unless the rig is setting up the forecourt" {
  with_server(() => {
    for request in ["33 AUTH 0", "33 LIMIT 0", "33 POLL now", "33 TOTALS 88"] {
      expect register(request) == "33 ERR args"
    }

    expect rig("33 LIFT 88") == "33 ERR args"
    expect register("1 TANK diesel") == "1 ERR args"
    for request in ["1 STOCK diesel 5", "1 ADVANCE 150"] { expect rig(request) == "1 ERR address" }
  })
}

test "a line may have 256 bytes, and a longer one closes the connection without being run" {
  with_server(() => {
    expect register("1 AUTH 100".pad_end(256)) == "1 OK"
    reply = write_bytes("register", "1 STOP".pad_end(257) + "\n", 1s)
    expect reply.bytes() == "" and reply.is_closed()
    expect send("newcomer", "1 POLL") == "1 OK authorized nozzle=down limit=100"
  })
}

test "a line that isn't UTF-8 closes the connection" {
  with_server(() => {
    reply = write_bytes("stranger", concat(["1 POLL ", [u8(0xff)], "\n"]), 1s)
    expect reply.bytes() == "? ERR unknown\n" and reply.is_closed()
  })
}

test "a connection is closed after an hour's silence, or a minute's pause within a line" {
  with_server(() => {
    (unfinished, patience) = each(("", 1h), ("1 AUTH 100", 1m))
    expect register("1 POLL") == "1 OK idle nozzle=down"
    expect not write_bytes("register", unfinished, patience - 5s).is_closed()
    reply = write_bytes("register", "", 10s)
    expect reply.bytes() == "" and reply.is_closed()
    expect send("newcomer", "1 POLL") == "1 OK idle nozzle=down"
  })
}

// ## Unknown commands

test "a line that isn't a command closes the connection, and the lines after it aren't run" {
  with_server(() => {
    line = each("", "HELLO", "1 HELLO", "x PRICES")
    reply = write_bytes("stranger", "{line}\n1 PRICE 87 1\n", 1s)
    expect reply.bytes() == "? ERR unknown\n"
    expect reply.is_closed()
    expect register("1 PRICES").starts_with("1 OK 87=1599 ")
  })
}

test "an unknown command closes the connection even while the disk is failing" {
  with_server(() => {
    set_disk(:cannot_sync)
    expect register("1 AUTH 100") == "1 ERR down"
    reply = write_bytes("register", "1 HELLO\n1 POLL\n", 1s)
    expect reply.bytes() == "? ERR unknown\n" and reply.is_closed()
  })
}

test "neither port takes the other's commands" {
  with_server(() => {
    expect register("1 LIFT 87") == "? ERR unknown"
    expect rig("1 AUTH 100") == "? ERR unknown"
  })
}

const register_commands = [
  "POLL", "AUTH", "LIMIT", "STOP", "COLLECT", "PRICE", "PRICES", "GRADES", "RESET", "TOTALS",
  "TANK",
]

const rig_commands = ["LIFT", "HANG", "SQUEEZE", "RELEASE", "STOCK", "PRESSURE", "LEAK", "ADVANCE"]

test "whatever state the disk is in, a port knows its own commands and no others" {
  with_server(() => {
    disk = each(DiskState.healthy, DiskState.full, DiskState.cannot_sync)
    set_disk(disk)
    expect register("1 PRICE 87 1") == if disk is :healthy { "1 OK" } else { "1 ERR down" }

    for word in register_commands[..] + rig_commands[..] + ["HELLO", "poll"] {
      connect_to("rig-{word}", rig_port)
      expect (send("register-{word}", "1 {word}") == "? ERR unknown") != register_commands.has(word)
      expect (send("rig-{word}", "1 {word}") == "? ERR unknown") != rig_commands.has(word)
    }
  })
}

// ## The rig

test "the rig sets a tank's stock and pressure" {
  with_server(() => {
    play(["* STOCK high 5000", "* PRESSURE high 120", "* ADVANCE 100"])
    expect register("* TANK high") == "* OK stock=5000 pressure=120 testing=no verdict=untested"
    expect register("* TANK low") == "* OK stock=20000000 pressure=300 testing=no verdict=untested"
  })
}

test "the rig may use each end of a setting's range" {
  with_server(() => {
    play([
      "* STOCK low 0",
      "* STOCK low 100000000",
      "* PRESSURE low 0",
      "* PRESSURE low 400",
      "* LEAK low 0",
      "* LEAK low 100000",
      "* ADVANCE 0",
      "32 LIFT 93",
      "32 SQUEEZE 1",
      "32 SQUEEZE 2",
      "32 SQUEEZE 3",
      "32 RELEASE",
      "32 HANG",
      "* ADVANCE 3600000",
    ])

    expect register("* TANK low") == "* OK stock=100000000 pressure=0 testing=no verdict=failed"
  })
}

test "the rig is told why a request was refused" {
  with_server(() => {
    play(["2 LIFT 93"])
    for (request, reply) in [
      ("1 SQUEEZE 1", "1 ERR hung"),
      ("1 HANG", "1 ERR hung"),
      ("2 LIFT 87", "2 ERR lifted"),
      ("2 SQUEEZE 4", "2 ERR args"),
      ("* LIFT 87", "* ERR address"),
      ("1 ADVANCE 100", "1 ERR address"),
      ("* ADVANCE 150", "* ERR args"),
      ("* ADVANCE 3600100", "* ERR args"),
      ("* STOCK low 100000001", "* ERR args"),
      ("* LEAK low 100001", "* ERR args"),
      ("* PRESSURE low 401", "* ERR args"),
    ] {
      expect rig(request) == reply
    }
  })
}
