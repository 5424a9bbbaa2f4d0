// Changing the limit of an authorization or a running sale, by LIMIT.
import server/scenarios
import ./clients { fill, finish, play, register, rig, start_fueling }
import ./disks
import ./servers { Stop, restart, with_server }

with scenarios, disks.Truncating = disks.Switch()

test "more cash raises a running sale's limit, and it's still one sale" {
  with_server(() => {
    start_fueling(1, 87, 1000)
    play(["* ADVANCE 3000"])
    before = register("1 POLL")
    expect register("1 LIMIT 2000") == "1 OK"
    expect register("1 POLL") == before.replace("limit=1000", "limit=2000")
    finish(1)
    expect register("1 COLLECT 1")
      == "1 OK sale=1 grade=87 price=1599 limit=2000 volume=12508 amount=2000 low=12508 high=0 end=limit"
    expect register("1 TOTALS 87") == "1 OK sales=1 volume=12508 amount=2000"
  })
}

test "a sale lands on a lowered limit, and the next authorization owes nothing to it" {
  with_server(() => {
    start_fueling(2, 93, 5000)
    play(["* ADVANCE 3000"])
    expect register("2 LIMIT 1500") == "2 OK"
    finish(2)
    expect register("2 COLLECT 1")
      == "2 OK sale=1 grade=93 price=1899 limit=1500 volume=7899 amount=1500 low=0 high=7899 end=limit"

    expect register("2 AUTH 2000") == "2 OK"
    fill(2, 87)
    expect register("2 COLLECT 2")
      .ends_with("limit=2000 volume=12508 amount=2000 low=12508 high=0 end=limit")
  })
}

test "a sale keeps its price and its discount under a new limit" {
  with_server(() => {
    expect register("3 AUTH 1000 discount=100") == "3 OK"
    play(["3 LIFT 87", "3 SQUEEZE 3", "* ADVANCE 1000"])
    for request in ["3 PRICE 87 2500", "3 LIMIT 3000"] { expect register(request) == "3 OK" }
    finish(3)
    expect register("3 COLLECT 1")
      == "3 OK sale=1 grade=87 price=1499 limit=3000 discount=100"
        + " volume=20013 amount=3000 low=20013 high=0 end=limit"
  })
}

test "an unused authorization keeps its terms and its time under a new limit, across a restart" {
  with_server(() => {
    expect register("4 AUTH 1000 preset=10000 grades=87 expires=30") == "4 OK"
    play(["* ADVANCE 10000"])
    expect register("4 LIMIT 2500") == "4 OK"
    status = "4 OK authorized nozzle=down limit=2500 preset=10000 grades=87 expires=20"
    expect register("4 POLL") == status

    restart(each(Stop.sigterm, Stop.power_loss))
    expect register("4 POLL") == status
    fill(4, 87)
    expect register("4 COLLECT 1")
      == "4 OK sale=1 grade=87 price=1599 limit=2500 preset=10000"
        + " volume=10000 amount=1599 low=10000 high=0 end=preset"
  })
}

test "a new limit decides whether the preset comes first" {
  with_server(() => {
    (first, second, ending) = each(
      (5000, 800, "volume=5003 amount=800 low=5003 high=0 end=limit"),
      (5000, 1599, "volume=10000 amount=1599 low=10000 high=0 end=limit"),
      (800, 1600, "volume=10000 amount=1599 low=10000 high=0 end=preset"),
    )
    expect register("5 AUTH {first} preset=10000") == "5 OK"
    play(["5 LIFT 87", "5 SQUEEZE 3", "* ADVANCE 1000"])
    expect register("5 LIMIT {second}") == "5 OK"
    finish(5)
    expect register("5 COLLECT 1")
      == "5 OK sale=1 grade=87 price=1599 limit={second} preset=10000 {ending}"
  })
}

test "a sale that was slowing down speeds up again, and once it has finished it's too late" {
  with_server(() => {
    start_fueling(6, 87, 100)
    play(["* ADVANCE 1000"])
    expect register("6 LIMIT 2000") == "6 OK"
    play(["* ADVANCE 30000"])
    status = "6 OK finished nozzle=up sale=1 grade=87 price=1599 limit=2000"
      + " volume=12508 amount=2000 low=12508 high=0 end=limit"
    expect register("6 POLL") == status

    expect register("6 LIMIT 3000") == "6 ERR finished"
    expect register("6 LIMIT 0") == "6 ERR args"
    expect register("6 POLL") == status
  })
}

test "a pump that was never authorized, or whose authorization expired, has no limit to change" {
  with_server(() => {
    expect register("7 LIMIT 500") == "7 ERR nosale"
    expect register("7 AUTH 500 expires=1") == "7 OK"
    play(["* ADVANCE 1000"])
    expect register("7 LIMIT 500") == "7 ERR nosale"
    expect register("7 POLL") == "7 OK idle nozzle=down"
  })
}

test "a bad request for a limit is refused, and the rig can't change one" {
  with_server(() => {
    expect register("8 AUTH 700") == "8 OK"
    for amount in ["", " 0", " 1000000", " +500", " 500 preset=1"] {
      expect register("8 LIMIT{amount}") == "8 ERR args"
    }

    expect register("* LIMIT 500") == "* ERR address"
    expect rig("8 LIMIT 500") == "? ERR unknown"
    expect register("8 POLL") == "8 OK authorized nozzle=down limit=700"
  })
}

test "a sale that has passed a new limit runs on until the register stops it" {
  with_server(() => {
    start_fueling(9, 87, 5000)
    play(["* ADVANCE 10000"])
    running = register("9 POLL")
    expect register("9 LIMIT 500") == "9 ERR exceeded"
    expect register("9 POLL") == running
    expect register("9 STOP") == "9 OK"
    expect register("9 POLL") == running.replace("fueling", "finished") + " end=stop"
  })
}
