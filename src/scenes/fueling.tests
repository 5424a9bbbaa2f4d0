// A customer at the nozzle, and trouble with a blend, a tank or a pipe.
import server/scenarios
import /test/replies { field }
import ./clients { play, register, start_fueling }
import ./disks
import ./servers { restart, with_server }

with scenarios, disks.Truncating = disks.Switch()

test "a customer pauses, tops up gently and hangs up" {
  with_server(() => {
    start_fueling(1, 87, 5000)
    play(["* ADVANCE 10000", "1 RELEASE"])
    paused = field(register("1 POLL"), "volume")
    expect 6500 <= paused <= 6600
    play(["* ADVANCE 60000"])
    expect field(register("1 POLL"), "volume") == paused

    play(["1 SQUEEZE 1", "* ADVANCE 1000", "1 HANG"])
    sale = register("1 COLLECT 1")
    expect sale.ends_with("end=hangup")
    expect 210 <= field(sale, "volume") - paused <= 220
    expect register("1 POLL") == "1 OK idle nozzle=down"
  })
}

test "a blend that loses a pipe's pressure just short of its limit drifts until it's stopped" {
  with_server(() => {
    play(["* ADVANCE 100", "1 LIFT 89", "1 SQUEEZE 3"])

    expect register("1 AUTH 2000") == "1 OK"
    play(["* ADVANCE 22000", "* PRESSURE low 0"])
    expect register("1 POLL").ends_with("volume=11733 amount=1993 low=7822 high=3911")

    // The limit is 39 mL away, and the 38th would be out of tolerance.
    play(["* ADVANCE 10000"])
    expect register("1 POLL").ends_with("volume=11770 amount=2000 low=7822 high=3948 end=blend")
    expect register("1 GRADES") == "1 OK 87=ok 89=blend 91=ok 93=ok"
  })
}

test "a leak takes its grades off sale, even after a restart, until it's mended and retested" {
  with_server(() => {
    play(["* LEAK high 200", "* ADVANCE 13000"])
    expect register("* TANK high")
      == "* OK stock=20000000 pressure=250 testing=yes verdict=untested"
    play(["* ADVANCE 3000"])
    expect register("* TANK high") == "* OK stock=20000000 pressure=0 testing=no verdict=failed"

    restart(:sigterm)
    play(["* LEAK high 0"])
    expect register("1 GRADES") == "1 OK 87=ok 89=leak 91=leak 93=leak"
    play(["* ADVANCE 16000"])
    expect register("1 GRADES") == "1 OK 87=ok 89=ok 91=ok 93=ok"
  })
}

test "a lifted nozzle cuts a leak test short at once, even if it's hung up within the tick" {
  with_server(() => {
    play(["* LEAK low 500", "* ADVANCE 15900"])
    expect register("* TANK low").ends_with("testing=yes verdict=untested")
    play(["1 LIFT 87"])
    for fuel in ["low", "high"] {
      expect register("* TANK {fuel}").ends_with("testing=no verdict=untested")
    }

    play(["1 HANG", "* ADVANCE 100"])
    expect register("* TANK low").ends_with("testing=no verdict=untested")

    // The next test takes the whole 16 s.
    play(["* ADVANCE 15800"])
    expect register("* TANK low").ends_with("testing=yes verdict=untested")
    play(["* ADVANCE 100"])
    expect register("* TANK low").ends_with("testing=no verdict=failed")
  })
}
