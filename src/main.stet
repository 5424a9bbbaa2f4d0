// A simulated forecourt of blending fuel pumps. README.md describes the protocol.
import cli
import net
import system
import tasks
import server/listener
import server/saved_state
import ./doubts
import ./state { database }
import ./talk
import ./timekeeper

// Nothing is saved except through `state.change`, so the claim on its events covers every change.
claim never uses saved_state.Database.change except [state.change]

// Nothing is read except through `state.query`, which gives no answer while a change is in doubt.
claim never uses saved_state.Database.state except [state.query]

// With a manual clock, time passes only when the rig advances it.
type ClockKind = real | manual

data Options {
  listen: net.Address,       // where the register connects
  rig: net.Address,          // where tests connect, to play the customers
  data: cli.File?,           // the folder that holds the forecourt (data by default)
  clock: ClockKind = :real,  // whether time passes by itself
}

Options is cli.Cli { clock as "--clock" }

fn serve(client: talk.Client, address: net.Address) {
  has_listened = listener.serve(
    address.host,
    address.port,
    talk.options,
    port => Console.line("{client} on {address.line_with_port(port)}"),
    connection => talk.handle_connection(edit connection, client),
    talk.send_goodbye,
  )
  if not has_listened { tasks.quit(1) }
}

fn serve_both(options: Options) {
  _ = tasks.all(() => serve(:register, options.listen), () => serve(:rig, options.rig))
}

fn run(options: Options) {
  match options.clock {
    // Commands wait for the clock, so it has to outlast both listeners.
    :real => tasks.cancel_when(() => serve_both(options), timekeeper.keep_time)
    :manual => serve_both(options)
  }
}

// README.md lists the exit codes.
fn main() {
  system.private_file_modes()  // so that this machine's other users can't read what it saves
  options = cli.read<Options>("forecourt")
  folder: Path = options.data?.path() else "data"
  with saved_state.Store = database.open_in(folder),
      timekeeper.Schedule = timekeeper.Timetable(),
      doubts.Doubts = doubts.Tally() {
    database.upkeep().run(() => {
      _ = state.change(:restart)
      tasks.cancel_when(() => run(options), state.settle_doubts)
    })
  }
}
