// Handles one connection. A change gets its reply only once it's on disk, and a query sees only
// what's on disk.
import error
import net
import server/listener
import ./refusal { Refusal }
import ./register
import ./rig
import ./state
import ./timekeeper
import ./wire

const max_line_size = 256

// A client that's stopped in a debugger should keep its connection.
pub const options: listener.Options = listener.Options { idle_timeout: 1h, read_timeout: 1m }

// Each has a port of its own, so a register can't do what only a customer could.
pub type Client = register | rig

pub fn handle_connection(edit connection: listener.Connection, client: Client) {
  loop {
    connection.mark_idle()  // A shutdown doesn't wait for a connection that is between requests.
    line = connection.read_line(max_line_size)

    // A client that sends something else may be speaking another protocol, so its later lines
    // mustn't run as commands.
    reply = respond(client, line) else return connection.send("? ERR unknown\n")
    connection.send("{reply}\n")

    // The next request may be here already, and a crash while it's saved mustn't lose this reply.
    connection.flush()
  }
}

// Returns none if the line isn't a command.
fn respond(client: Client, line: [u8]) -> Text? {
  request = wire.split(line) catch _ { return none }
  answer = carry_out(client, request) catch e {
    if e is error.Error(failure) { Log.line("can't save a change: {failure}") }
    reason = match e {
      Refusal(:unknown) => return none
      Refusal(refusal) => refusal.name
      state.InDoubt(_) | error.Error(_) => "down"
    }

    return "{request.address} ERR {reason}"
  }

  if answer.is_empty() { "{request.address} OK" } else { "{request.address} OK {answer}" }
}

fn carry_out(client: Client, request: wire.Request) -> Text {
  if client is :register and state.query(request) is some(answer) { return answer }

  // A store whose disk is failing runs no change, so it can't be left to spot an unknown command.
  event: state.Event = match client {
    :register if register.is_change(request.command) => :register(request)
    :rig if rig.is_change(request.command) => :rig(request)
    else => fail Refusal.unknown
  }

  timekeeper.catch_up()
  state.change(event)
}

// The protocol has no message for the end of a connection.
pub fn send_goodbye(_socket: net.Conn, _reason: listener.EndReason) {}
