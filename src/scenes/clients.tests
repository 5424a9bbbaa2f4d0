// The register and the rig, as a scene plays them.
import server/scenarios { write_bytes_until }

// Sends a request on the named connection, which stays open. A new name opens one to the register's
// port. Returns the reply, which is empty if there wasn't one.
pub fn send(connection: Str, request: Str) -> Text {
  reply = write_bytes_until(connection, "{request}\n", 10s, sent => sent.bytes().ends_with("\n"))
  reply.bytes().utf8_lossy().trim_end()
}

pub fn register(request: Str) -> Text { send("register", request) }
pub fn rig(request: Str) -> Text { send("rig", request) }

// Sends the register's requests together, and returns the replies that arrive within that time.
pub fn send_together(requests: [Text], patience: Duration) -> List<Text> {
  reply = write_bytes_until("register", requests.join("\n") + "\n", patience, _ => false)
  reply.bytes().utf8_lossy().lines().map(line => "{line}")
}

// Sends the rig's requests in turn, and expects each to be accepted.
pub fn play(requests: [Str]) {
  for request in requests { expect rig(request) == "{request.cut(' ').0} OK" }
}

pub fn start_fueling(pump: Int, octane: Int, limit: Int) {
  expect register("{pump} AUTH {limit}") == "{pump} OK"
  play(["{pump} LIFT {octane}", "{pump} SQUEEZE 3"])
}

// A customer who is squeezing goes on for a minute, and hangs up.
pub fn finish(pump: Int) { play(["* ADVANCE 60000", "{pump} HANG"]) }

// A customer lifts the nozzle, squeezes for a minute and hangs up.
pub fn fill(pump: Int, octane: Int) {
  play(["{pump} LIFT {octane}", "{pump} SQUEEZE 3"])
  finish(pump)
}
