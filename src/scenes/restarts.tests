// Stopping the server, cleanly or not, and what it has when it starts again.
import server/scenarios { checkpoint, wait, write_bytes, write_file }
import /test/replies { field }
import ./clients { play, register, rig, send_together, start_fueling }
import ./disks { set_disk }
import ./servers { reconnect, restart, start_server, stop_server, with_server }

with scenarios, disks.Truncating = disks.Switch()

// ## Shutting down

test "a shutdown doesn't wait for an idle client" {
  with_server(() => {
    expect register("1 PRICE 87 1500") == "1 OK"
    since = checkpoint()
    stop_server(:sigterm)
    expect since.exit_codes() == [0]
    expect checkpoint().at - since.at < 1000
  })
}

test "a shutdown answers a command that's waiting for the clock to catch up" {
  with_server("real", () => {
    start_fueling(1, 87, 5000)
    set_disk(:slow(400ms))
    wait(1s)
    since = checkpoint()
    expect write_bytes("register", "1 STOP\n", 10ms).bytes() == ""
    stop_server(:sigterm)
    expect write_bytes("register", "", 1s).bytes() == "1 OK\n"
    expect since.exit_codes() == [0]
  })
}

// ## What a restart keeps

test "a price is set at one pump or at all of them, and survives a power failure" {
  with_server(() => {
    expect register("* PRICE 87 1500") == "* OK"
    expect register("2 PRICE 93 2000") == "2 OK"

    restart(:power_loss)
    expect register("2 PRICES") == "2 OK 87=1500 89=1699 91=1799 93=2000"
    expect register("32 PRICES") == "32 OK 87=1500 89=1699 91=1799 93=1899"
  })
}

test "a power failure ends a running sale, and keeps held sales and unused authorizations" {
  with_server(() => {
    start_fueling(1, 89, 5000)
    start_fueling(2, 93, 100)
    expect register("3 AUTH 700") == "3 OK"
    play(["* ADVANCE 10000"])
    running = register("1 POLL")
    held = register("2 POLL")

    restart(:power_loss)
    expect register("1 POLL") == running.replace("fueling", "finished") + " end=power"
    expect register("2 POLL") == held
    expect register("3 POLL") == "3 OK authorized nozzle=down limit=700"
    expect field(register("1 TOTALS 89"), "volume") == field(running, "volume")
  })
}

// The data folder of a build whose authorizations were only an amount. Pump 1 was authorized, pump
// 2 held a sale, and pump 3 was fueling.
const data_before_terms = embed "../../test/before_terms/"

test "data that was saved before authorizations had terms still opens" {
  with_server(() => {
    stop_server(:sigterm)
    for (name, contents) in data_before_terms { write_file("data/{name}", contents) }
    start_server()

    expect register("2 COLLECT 1")
      == "2 OK sale=1 grade=93 price=1899 limit=100 volume=527 amount=100 low=0 high=527 end=limit"
    expect register("3 POLL")
      .ends_with("price=1699 limit=5000 volume=6594 amount=1120 low=4396 high=2198 end=power")
    expect register("3 TOTALS 89") == "3 OK sales=1 volume=6594 amount=1120"

    play(["* ADVANCE 3600000"])
    expect register("1 POLL") == "1 OK authorized nozzle=down limit=700"
    play(["1 LIFT 93", "1 SQUEEZE 3", "* ADVANCE 60000"])

    restart(:power_loss)
    expect register("1 COLLECT 1")
      == "1 OK sale=1 grade=93 price=1899 limit=700 volume=3686 amount=700 low=0 high=3686 end=limit"
  })
}

// ## Crashes

// This runs many times, each with a different fault inside `simulate`: a crash, a power loss, a
// full disk or a failed sync, at each write and sync in turn.
test "whatever fails, a sale is counted once, and matches what left the tank" {
  with_server(() => {
    start_fueling(1, 87, 500)
    play(["* ADVANCE 1000"])
    reply = simulate(() => {
      _ = rig("* ADVANCE 60000")
      register("1 COLLECT 1")
    })

    reconnect()

    // If the sale was handed over, it's gone. If it's still there, it can be collected.
    expect register("1 STOP") == "1 OK"
    status = register("1 POLL")
    if reply.starts_with("1 OK") { expect status == "1 OK idle nozzle=up" }
    sale = if status.starts_with("1 OK finished") { register("1 COLLECT 1") } else { reply }

    totals = register("1 TOTALS 87")
    expect field(totals, "sales") == 1
    expect field(totals, "volume") == 20_000_000 - field(register("* TANK low"), "stock")
    if sale.starts_with("1 OK") {
      expect totals == "1 OK sales=1 volume={field(sale, "volume")} amount={field(sale, "amount")}"
    }
  })
}

// At this price the sale has just what 81 cents buy, so that limit ends it, and the other doesn't.
test "whatever fails, a running sale keeps a limit that was accepted, and is counted once" {
  with_server(() => {
    limit = each(81, 2000)
    expect register("1 PRICE 87 2500") == "1 OK"
    start_fueling(1, 87, 500)
    play(["* ADVANCE 500"])
    reply = simulate(() => register("1 LIMIT {limit}"))
    reconnect()

    expect register("1 STOP") == "1 OK"
    sale = register("1 COLLECT 1")
    expect field(sale, "limit") == limit or (field(sale, "limit") == 500 and reply != "1 OK")
    expect sale.ends_with("end=limit") == (field(sale, "limit") == 81)
    expect register("1 TOTALS 87") == "1 OK sales=1 volume=324 amount=81"
  })
}

test "of requests that are sent together, a crash loses the reply to one change at most" {
  with_server(() => {
    pumps = [1, 2, 3, 4, 5, 6]
    for pump in pumps { start_fueling(pump, 87, 100) }
    play(["* ADVANCE 10000"])

    set_disk(:slow(1s))
    replies = send_together(pumps.map(pump => "{pump} COLLECT 1"), each(2500ms, 4500ms))
    restart(:power_loss)

    received = replies.count(reply => reply.ends_with("end=limit"))
    gone = pumps.count(pump => register("{pump} POLL") == "{pump} OK idle nozzle=up")
    expect 0 < gone < pumps.size
    expect received <= gone <= received + 1
  })
}
