// A customer at the nozzle, and trouble with a blend, a tank or a pipe.
import server/scenarios
import /test/replies { field }
import ./clients { play, register, rig, start_fueling }
import ./disks
import ./servers { restart, with_server }

with scenarios, disks.Truncating = disks.Switch()

test "a customer pauses, tops up gently and hangs up" {
  with_server(() => {
    start_fueling(1, 87, 5000)
    play(["* ADVANCE 10000", "1 RELEASE"])
    paused = field(register("1 POLL"), "volume")
    expect 6500 <= paused <= 6600
    play(["* ADVANCE 60000"])
    expect field(register("1 POLL"), "volume") == paused

    play(["1 SQUEEZE 1", "* ADVANCE 1000", "1 HANG"])
    sale = register("1 COLLECT 1")
    expect sale.ends_with("end=hangup")
    expect 210 <= field(sale, "volume") - paused <= 220
    expect register("1 POLL") == "1 OK idle nozzle=down"
  })
}

test "a sale ends when its tank runs dry, and its nozzle gives nothing to the next authorization" {
  with_server(() => {
    expect register("1 AUTH 5000") == "1 OK"
    play(["* STOCK high 1000", "1 LIFT 93", "1 SQUEEZE 3", "* ADVANCE 5000"])
    expect register("1 COLLECT 1")
      == "1 OK sale=1 grade=93 price=1899 limit=5000 volume=1000 amount=190 low=0 high=1000 end=supply"

    expect register("1 AUTH 500") == "1 OK"
    expect rig("1 LIFT 87") == "1 ERR lifted"
    play(["1 SQUEEZE 3", "* ADVANCE 1000"])
    expect register("1 POLL") == "1 OK authorized nozzle=up limit=500"
    play(["1 HANG"])
    expect register("1 STOP") == "1 OK"
  })
}

test "a blend that loses a pipe's pressure just short of its limit drifts until it's stopped" {
  with_server(() => {
    play(["* ADVANCE 100", "1 LIFT 89", "1 SQUEEZE 3"])

    expect register("1 AUTH 2000") == "1 OK"
    play(["* ADVANCE 22000", "* PRESSURE low 0"])
    expect register("1 POLL").ends_with("volume=11733 amount=1993 low=7822 high=3911")

    // The limit is 39 mL away, and the 38th would be out of tolerance.
    play(["* ADVANCE 10000"])
    expect register("1 POLL").ends_with("volume=11770 amount=2000 low=7822 high=3948 end=blend")
    expect register("1 GRADES") == "1 OK 87=ok 89=blend 91=ok 93=ok"
  })
}

test "a leak is reported before an empty tank, and that before a blend, which only a reset clears" {
  with_server(() => {
    play(["* PRESSURE high 0"])
    for pump in [2, 3] { start_fueling(pump, 89, 5000) }
    play(["* ADVANCE 5000", "2 HANG", "3 HANG"])
    expect register("2 GRADES") == "2 OK 87=ok 89=blend 91=ok 93=ok"
    play(["* STOCK high 0"])
    expect register("2 GRADES") == "2 OK 87=ok 89=empty 91=empty 93=empty"
    play(["* LEAK low 500", "* ADVANCE 16000"])
    expect register("2 GRADES") == "2 OK 87=leak 89=leak 91=leak 93=empty"

    play(["* LEAK low 0", "* STOCK high 20000000", "* PRESSURE high 300", "* ADVANCE 16000"])
    expect register("3 GRADES") == "3 OK 87=ok 89=blend 91=ok 93=ok"
    expect register("* RESET") == "* OK"
    for pump in [2, 3] {
      expect register("{pump} GRADES") == "{pump} OK 87=ok 89=ok 91=ok 93=ok"
    }
  })
}

test "a pipe with no pressure gives no fuel, and leaks just while a customer squeezes for it" {
  with_server(() => {
    play(["* ADVANCE 16000", "* PRESSURE high 0", "* LEAK high 600"])
    start_fueling(4, 93, 500)
    play(["* ADVANCE 60000", "4 RELEASE", "* ADVANCE 60000"])
    expect register("4 POLL") == "4 OK authorized nozzle=up grade=93 limit=500"
    expect register("* TANK high") == "* OK stock=19999400 pressure=0 testing=no verdict=passed"
  })
}

test "a leak takes its grades off sale, even after a restart, until it's mended and retested" {
  with_server(() => {
    play(["* LEAK high 200", "* ADVANCE 13000"])
    expect register("* TANK high")
      == "* OK stock=20000000 pressure=250 testing=yes verdict=untested"
    play(["* ADVANCE 3000"])
    expect register("* TANK high") == "* OK stock=20000000 pressure=0 testing=no verdict=failed"

    restart(:sigterm)
    play(["* LEAK high 0"])
    expect register("1 GRADES") == "1 OK 87=ok 89=leak 91=leak 93=leak"
    play(["* ADVANCE 16000"])
    expect register("1 GRADES") == "1 OK 87=ok 89=ok 91=ok 93=ok"
  })
}

test "a lifted nozzle cuts a leak test short at once, even if it's hung up within the tick" {
  with_server(() => {
    play(["* LEAK low 500", "* ADVANCE 15900"])
    expect register("* TANK low").ends_with("testing=yes verdict=untested")
    play(["1 LIFT 87"])
    for fuel in ["low", "high"] {
      expect register("* TANK {fuel}").ends_with("testing=no verdict=untested")
    }

    play(["1 HANG", "* ADVANCE 100"])
    expect register("* TANK low").ends_with("testing=no verdict=untested")

    // The next test takes the whole 16 s.
    play(["* ADVANCE 15800"])
    expect register("* TANK low").ends_with("testing=yes verdict=untested")
    play(["* ADVANCE 100"])
    expect register("* TANK low").ends_with("testing=no verdict=failed")
  })
}
