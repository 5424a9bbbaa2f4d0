// Starts the built server for a script, and talks to it.
//
// A script runs in an empty folder, with the program's path in PROGRAM and a free port in PORT.
import exec
import net
import settings

pub data Server { process: exec.Child, register: net.Conn, rig: net.Conn }

// The first of the ports that a script may use has the offset 0.
fn free_port(offset: Int) -> net.Port {
  first = settings.port("PORT") else panic("PORT isn't set")
  net.Port.of(Int(first) + offset) else panic("PORT is too high")
}

// The server that this runs listens for the register at `offset`, and for the rig on the next port.
pub fn command(clock: Str, offset: Int = 0) -> exec.Command {
  program = Env.get("PROGRAM") else panic("PROGRAM isn't set")
  (listen, rig) = ("127.0.0.1:{free_port(offset)}", "127.0.0.1:{free_port(offset + 1)}")
  exec.any_program(program, ["--listen", listen, "--rig", rig, "--clock", clock])
}

pub fn start(clock: Str) -> Server {
  :started(process) = exec.start(command(clock), exec.Start { output: :pipe, error: :inherit })
    else panic("the server didn't start")

  output = Exec.stream(process, :output) else panic("the server has no output")
  var printed = List<u8>()
  while printed.count(c => c == '\n') < 2 {
    printed.extend(output.next() else panic("the server didn't listen on both ports"))
  }

  for line in ["register on 127.0.0.1:{free_port(0)}\n", "rig on 127.0.0.1:{free_port(1)}\n"] {
    if not printed.contains(line) { panic("the server didn't print {line}") }
  }

  Server {
    process,
    register: net.connect("127.0.0.1", free_port(0)),
    rig: net.connect("127.0.0.1", free_port(1)),
  }
}

pub fn send(connection: net.Conn, request: Str) -> Text {
  connection.add("{request}\n".bytes)
  var received = List<u8>()
  while not received.ends_with("\n") {
    received.extend(connection.next() else panic("no reply to {request}"))
  }

  received.utf8_lossy()
}

// Returns the reply, which has to be an OK.
pub fn ask(connection: net.Conn, request: Str) -> Text {
  reply = send(connection, request)
  if reply.words().get(1) != "OK" { panic("{request} got {reply}") }
  reply
}
