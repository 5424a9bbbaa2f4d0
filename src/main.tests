// These tests run the real main on a simulated network, disk and clock.
import server/scenarios {
  checkpoint, power_loss, send_sigterm, start, write_bytes, write_bytes_until,
}

with scenarios

fn with_server(scenario: fn()) {
  scenarios.run(main, settings: ["--listen", "127.0.0.1:8090"], scenario)
}

// Sends a request on the named connection, which stays open. Returns the reply, which is empty if
// there wasn't one.
fn send(connection: Str, request: Str) -> Text {
  reply = write_bytes_until(connection, "{request}\n", 10s, sent => sent.bytes().ends_with("\n"))
  reply.bytes().utf8_lossy().trim_end()
}

fn register(request: Str) -> Text { send("register", request) }

test "a price is set at one pump or at all of them, and survives a power failure" {
  with_server(() => {
    expect register("* PRICE 87 1500") == "* OK"
    expect register("2 PRICE 93 2000") == "2 OK"

    power_loss()
    start([])
    expect send("after", "2 PRICES") == "2 OK 87=1500 89=1699 91=1799 93=2000"
    expect send("after", "32 PRICES") == "32 OK 87=1500 89=1699 91=1799 93=1899"
  })
}

test "a refusal keeps the connection, and requests may be sent without waiting" {
  with_server(() => {
    reply = write_bytes("register", "33 PRICES\n1 PRICE 87 0\r\n1 PRICE 87 1\n", 1s)
    expect reply.bytes() == "33 ERR address\n1 ERR args\n1 OK\n"
  })
}

test "a line that isn't a command closes the connection, and the lines after it aren't run" {
  with_server(() => {
    line = each("", "HELLO", "1 HELLO", "x PRICES")
    reply = write_bytes("stranger", "{line}\n1 PRICE 87 1\n", 1s)
    expect reply.bytes() == "? ERR unknown\n"
    expect reply.is_closed()
    expect register("1 PRICES").starts_with("1 OK 87=1599 ")
  })
}

test "a shutdown doesn't wait for an idle client" {
  with_server(() => {
    expect register("1 PRICE 87 1500") == "1 OK"
    since = checkpoint()
    send_sigterm()
    expect since.exit_codes() == [0]
    expect checkpoint().at - since.at < 1000
  })
}
