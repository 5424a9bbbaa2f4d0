// Tries the built server, for what a simulation can't show: real sockets and a real disk.
//
// It runs in an empty folder, with the program's path in PROGRAM and a free port in PORT.
import exec
import net
import settings

fn main() {
  program = Env.get("PROGRAM") else panic("PROGRAM isn't set")
  port = settings.port("PORT") else panic("PORT isn't set")
  command =
    exec.any_program(program, ["--listen", "127.0.0.1:{port}", "--rig", "127.0.0.1:{port + 1}"])
  :started(server) = exec.start(command, exec.Start { output: :pipe, error: :inherit })
    else panic("the server didn't start")
  output = Exec.stream(server, :output) else panic("the server has no output")
  var printed = List<u8>()
  while printed.count(c => c == '\n') < 2 {
    printed.extend(output.next() else panic("the server didn't listen on both ports"))
  }

  register = net.connect("127.0.0.1", port)
  register.add("1 PRICE 87 1500\n".bytes)
  if (register.next() else []) != "1 OK\n" { panic("the price wasn't set") }

  if exec.stop(server, :term, 10s) is not :exited(0) { panic("the server didn't stop cleanly") }
}
