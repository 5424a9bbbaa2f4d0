// The terms of an AUTH: preset, grades, discount and expires.
import server/scenarios { wait }
import /test/replies { field }
import ./clients { fill, play, register }
import ./disks { set_disk }
import ./servers { Stop, restart, start_server, stop_server, with_server }

with scenarios, disks.Truncating = disks.Switch()

test "a preset gives the same volume of any grade" {
  with_server(() => {
    expect register("1 AUTH 5000 preset=10000") == "1 OK"
    expect register("1 POLL") == "1 OK authorized nozzle=down limit=5000 preset=10000"
    fill(1, 87)
    expect register("1 COLLECT 1")
      == "1 OK sale=1 grade=87 price=1599 limit=5000 preset=10000"
        + " volume=10000 amount=1599 low=10000 high=0 end=preset"

    expect register("1 AUTH 5000 preset=10000") == "1 OK"
    fill(1, 91)
    expect register("1 COLLECT 2")
      .ends_with("volume=10000 amount=1799 low=3333 high=6667 end=preset")
  })
}

test "a sale stops at its preset or its limit, whichever is first, and a tie goes to the limit" {
  with_server(() => {
    for index, (preset, ending) in [
      (10_000, "volume=6254 amount=1000 low=6254 high=0 end=limit"),
      (6254, "volume=6254 amount=1000 low=6254 high=0 end=limit"),
      (6253, "volume=6253 amount=1000 low=6253 high=0 end=preset"),
    ] {
      expect register("2 AUTH 1000 preset={preset}") == "2 OK"
      fill(2, 87)
      expect register("2 COLLECT {index + 1}").ends_with("limit=1000 preset={preset} {ending}")
    }
  })
}

test "a barred grade gives nothing, and the customer can choose again" {
  with_server(() => {
    play(["5 LIFT 93", "5 SQUEEZE 3"])
    expect register("5 AUTH 1000 grades=89,87") == "5 OK"
    play(["* ADVANCE 5000"])
    expect register("5 POLL") == "5 OK authorized nozzle=up grade=93 limit=1000 grades=87,89"
    expect field(register("* TANK high"), "pressure") == 300
    expect register("5 GRADES") == "5 OK 87=ok 89=ok 91=ok 93=ok"

    play(["5 HANG"])
    fill(5, 87)
    expect register("5 COLLECT 1")
      == "5 OK sale=1 grade=87 price=1599 limit=1000 volume=6254 amount=1000 low=6254 high=0 end=limit"
  })
}

test "a discount comes off the price that's posted as fuel begins, for that sale alone" {
  with_server(() => {
    for request in ["3 AUTH 2000 discount=100", "3 PRICE 93 2050"] {
      expect register(request) == "3 OK"
    }

    play(["3 LIFT 93", "3 SQUEEZE 3", "* ADVANCE 1000"])
    expect register("3 PRICE 93 1500") == "3 OK"
    play(["* ADVANCE 60000", "3 HANG"])
    expect register("3 COLLECT 1")
      == "3 OK sale=1 grade=93 price=1950 limit=2000 discount=100"
        + " volume=10256 amount=2000 low=0 high=10256 end=limit"

    expect register("3 AUTH 300") == "3 OK"
    fill(3, 93)
    expect register("3 COLLECT 2")
      == "3 OK sale=2 grade=93 price=1500 limit=300 volume=2000 amount=300 low=0 high=2000 end=limit"
    expect register("3 TOTALS 93") == "3 OK sales=2 volume=12256 amount=2300"
  })
}

test "a discount that's larger than the price leaves a price of 1" {
  with_server(() => {
    expect register("4 AUTH 500 discount=9999 preset=20000") == "4 OK"
    fill(4, 87)
    expect register("4 COLLECT 1")
      == "4 OK sale=1 grade=87 price=1 limit=500 preset=20000"
        + " discount=1598 volume=20000 amount=2 low=20000 high=0 end=preset"
    expect field(register("4 PRICES"), "87") == 1599
  })
}

test "a restart keeps an authorization's terms, and the time that it has left" {
  with_server(() => {
    expect register("6 AUTH 2000 expires=30 discount=50 grades=91 preset=5000") == "6 OK"
    play(["* ADVANCE 10100"])
    status = "6 OK authorized nozzle=down limit=2000 preset=5000 grades=91 discount=50"
    expect register("6 POLL") == "{status} expires=20"

    restart(each(Stop.sigterm, Stop.power_loss))
    expect register("6 POLL") == "{status} expires=20"
    play(["* ADVANCE 19800"])
    expect register("6 POLL") == "{status} expires=1"
    play(["* ADVANCE 100"])
    expect register("6 POLL") == "6 OK idle nozzle=down"
    expect register("6 COLLECT 1") == "6 ERR nosale"
  })
}

test "fuel that flows in an authorization's last 100 ms is in time, and any later isn't" {
  with_server(() => {
    for pump in [7, 8] { expect register("{pump} AUTH 1000 expires=1") == "{pump} OK" }
    play(["7 LIFT 87", "8 LIFT 87", "* ADVANCE 900", "7 SQUEEZE 3", "* ADVANCE 100"])
    play(["8 SQUEEZE 3", "* ADVANCE 60000"])
    expect register("7 POLL")
      == "7 OK finished nozzle=up sale=1 grade=87 price=1599 limit=1000"
        + " volume=6254 amount=1000 low=6254 high=0 end=limit"
    expect register("8 POLL") == "8 OK calling nozzle=up grade=87"
  })
}

test "an expiry follows the real clock, and stands still while the server is down or can't save" {
  with_server("real", () => {
    expect register("1 AUTH 1000 expires=10") == "1 OK"
    wait(4500ms)
    expect register("1 POLL").ends_with("expires=6")
    if each(false, true) {
      stop_server(:power_loss)
      wait(1m)
      start_server()
    } else {
      set_disk(:full)
      wait(1m)
      set_disk(:healthy)
    }

    wait(5s)
    expect register("1 POLL").ends_with("expires=1")
    wait(1s)
    expect register("1 POLL") == "1 OK idle nozzle=down"
  })
}
