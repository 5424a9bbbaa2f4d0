// How time passes on each clock, and when the disk is slow or full.
import tasks
import server/scenarios { checkpoint, connect_to, wait }
import /test/replies { field }
import ./clients { play, register, send, start_fueling }
import ./disks { set_disk }
import ./servers { rig_port, with_server }

with scenarios, disks.Truncating = disks.Switch()

// Returns how many ticks' worth of full flow pump 1 gained during `pass_time`, and how many ticks
// that took by the scene's clock.
fn ticks_of_flow(pass_time: fn()) -> (Int, Int) {
  start_fueling(1, 87, 5000)
  play(["* ADVANCE 1000"])
  began = checkpoint().at
  before = field(register("1 POLL"), "volume")
  pass_time()
  elapsed_ms = checkpoint().at - began
  ((field(register("1 POLL"), "volume") - before) / 66, elapsed_ms / 100)
}

// Sends a request that starts or stops a pump's flow, while the disk may be slow. Returns when it
// was sent and when it was answered.
fn timed(connection: Str, request: Str) -> (Int, Int) {
  sent = checkpoint().at
  expect send(connection, request).ends_with(" OK")
  (sent, checkpoint().at)
}

// Returns for how many milliseconds a pump has given full flow, and when it was asked.
fn flow_time(pump: Int) -> (Int, Int) {
  asked = checkpoint().at
  (field(register("{pump} POLL"), "volume") * 100 / 66, asked)
}

type Millis = Int where 1 <= it <= 2_000

test "a manual clock doesn't move by itself" {
  with_server(() => { expect ticks_of_flow(() => wait(10s)).0 == 0 })
}

test "fuel flows in real time, however slow the disk has been" {
  with_server("real", () => {
    (flowed, elapsed) = ticks_of_flow(() => {
      if each(false, true) { set_disk(:slow(350ms)) }
      wait(9s)
      set_disk(:healthy)
      wait(1s)
    })

    expect elapsed >= 100 and (flowed - elapsed).abs() <= 1
  })
}

test "a customer gets no fuel for the time before they squeezed, while a save was slow" {
  with_server("real", () => {
    start_fueling(2, 93, 50_000)
    expect register("1 AUTH 5000") == "1 OK"
    play(["1 LIFT 87"])
    set_disk(:slow(3s))
    wait(2500ms)
    set_disk(:healthy)

    squeezed = checkpoint().at
    play(["1 SQUEEZE 3"])
    wait(1s)
    volume = field(register("1 POLL"), "volume")
    expect 0 < volume <= 66 * (checkpoint().at - squeezed) / 100
  })
}

// A meter moves in whole ticks, and is read twice, so it tells the time to within 200 ms.
test "however slow the disk, each command takes effect between its request and its reply" (
  save_ms: Millis,
  pauses: [Millis; 5],
) {
  with_server("real", () => {
    for pump in [3, 4, 5] { start_fueling(pump, 87, 50_000) }
    expect register("1 AUTH 50000") == "1 OK"
    play(["1 LIFT 93", "2 LIFT 93", "2 SQUEEZE 3"])

    // The first two start a flow, and the others stop one.
    requests = ["1 SQUEEZE 3", "2 AUTH 50000", "3 RELEASE", "4 HANG", "5 STOP"]
    for pump in [1, 3, 4] { connect_to("client-{pump}", rig_port) }
    earlier = [3, 4, 5].map(pump => flow_time(pump))

    set_disk(:slow(Duration.from_ms(save_ms)), optional: true)
    windows = tasks.map_index(5, i => {
      wait(Duration.from_ms(pauses[i]))
      timed("client-{i + 1}", requests[i])
    })

    set_disk(:healthy)
    wait(3s)
    for i, (sent, answered) in windows {
      (flowed, asked) = flow_time(i + 1)
      took_effect = if i < 2 {
        asked - flowed
      } else {
        earlier[i - 2].1 + flowed - earlier[i - 2].0
      }

      expect sent - 200 <= took_effect <= answered + 200
    }
  })
}

test "while the disk is full, no fuel flows and the register is told" {
  with_server("real", () => {
    start_fueling(1, 87, 5000)
    wait(1s)
    set_disk(:full)
    wait(1s)
    paused = register("1 POLL")
    wait(5s)
    expect register("1 STOP") == "1 ERR down"
    expect register("1 POLL") == paused

    set_disk(:healthy)
    wait(2s)
    expect 0 < field(register("1 POLL"), "volume") - field(paused, "volume") <= 1_400
  })
}
