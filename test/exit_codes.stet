// Gives the built server each reason not to start, and checks the exit code that README.md gives.
import exec
import io
import ./servers { ask, command, start }

fn check_exit(server: exec.Command, expected: Int, folder: Path? = none) {
  code = exec.run(server, exec.Start { folder }, timeout: 30s).code()
  if code != expected { panic("the exit code was {code}, and not {expected}") }
}

fn main() {
  first = start("manual")
  _ = ask(first.register, "7 AUTH 500")
  io.make_folders("elsewhere")

  check_exit(command("manual"), 1, folder: "elsewhere")  // Its ports are taken.
  check_exit(command("sundial", offset: 2), 2)
  check_exit(command("manual", offset: 2), 3)  // Its data is in use.

  status = ask(first.register, "7 POLL")
  if status != "7 OK authorized nozzle=down limit=500\n" { panic("the first one shows {status}") }
  if exec.stop(first.process, :term, 10s) is not :exited(0) { panic("it didn't stop cleanly") }

  io.save("data/state.1", "This isn't a forecourt.")
  check_exit(command("manual"), 4)
}
