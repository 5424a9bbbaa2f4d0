// Has strace fail the built server's calls to the disk, to show that the store treats a real file
// as it does the scenes' faulty disk. It's skipped if strace can't attach.
import exec
import io
import tasks
import ./servers { Server, ask, send, start }

type NoStrace {}

const broken = "fdatasync,ftruncate:error=EIO"
const full = "pwrite64:error=ENOSPC"

// The fault lasts until the child that this returns is stopped.
fn inject(server: Server, fault: Str) -> exec.Child {
  command = exec.any_program("strace", [
    "-f",
    "-o",
    "/dev/null",
    "-p",
    "{Exec.pid(server.process)}",
    "-e",
    "inject={fault}",
  ])
  :started(strace) = exec.start(command, exec.Start { error: :pipe }) else fail NoStrace {}
  output = Exec.stream(strace, :error) else panic("strace has no output")
  var printed = List<u8>()
  while not printed.contains(" attached") { printed.extend(output.next() else fail NoStrace {}) }
  strace
}

fn send_while_down(server: Server, request: Str) {
  reply = send(server.register, request)
  if not reply.ends_with(" ERR down\n") { panic("{request} got {reply}") }
}

// Polls a pump whose authorization is in doubt until the disk is mended, and then kills the server.
fn recover(clock: Str, pump: Int) {
  server = start(clock)
  strace = inject(server, broken)
  for request in ["{pump} AUTH 5000", "{pump} POLL"] { send_while_down(server, request) }
  _ = tasks.sleep(1s)
  send_while_down(server, "{pump} POLL")

  _ = exec.stop(strace, :term, 10s)
  mended = Clock.monotonic()
  var status = ""
  while not status.starts_with("{pump} OK ") {
    if Clock.monotonic() - mended > 5s { panic("polls still get {status}") }
    status = send(server.register, "{pump} POLL")
  }

  _ = exec.stop(server.process, :kill, 10s)
  after = start("manual")
  if ask(after.register, "{pump} POLL") != status { panic("a restart changed {status}") }
  _ = exec.stop(after.process, :term, 10s)
}

// Stops the server while a sale's collection is in doubt.
fn stop_in_doubt() {
  server = start("manual")
  _ = ask(server.register, "3 AUTH 1000")
  for request in ["3 LIFT 87", "3 SQUEEZE 3", "* ADVANCE 60000"] { _ = ask(server.rig, request) }
  strace = inject(server, broken)
  for request in ["3 COLLECT 1", "3 POLL", "3 TOTALS 87"] { send_while_down(server, request) }
  if exec.stop(server.process, :term, 10s) is not :exited(0) { panic("it didn't stop cleanly") }
  _ = exec.stop(strace, :term, 10s)

  after = start("manual")
  totals = ask(after.register, "3 TOTALS 87")
  if totals != "3 OK sales=1 volume=6254 amount=1000\n" { panic("wrong totals: {totals}") }
}

// A needless doubt would last long enough to be seen here, though not in a scene.
fn fill_disk() {
  server = start("manual")
  _ = ask(server.register, "6 AUTH 700")
  strace = inject(server, full)
  for _ in 0..5 {
    send_while_down(server, "6 LIMIT 900")
    status = ask(server.register, "6 POLL")
    if not status.ends_with(" limit=700\n") { panic("a refused limit shows: {status}") }
  }

  _ = exec.stop(strace, :term, 10s)
  _ = exec.stop(server.process, :term, 10s)
}

fn main() {
  {
    recover("manual", 1)
    recover("real", 2)
    fill_disk()
    stop_in_doubt()
  } catch NoStrace(_) {
    skip_file = Env.get("SKIP_FILE") else panic("SKIP_FILE isn't set")
    io.save("{skip_file}", "strace is missing, or can't attach to the server")
  }
}
