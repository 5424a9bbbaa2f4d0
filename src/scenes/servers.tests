// Starts and stops the real main, on a scene's simulated network, disk and clock.
import server/scenarios { connect_to }
import ./disks { set_disk }
import ../main as program

const register_port = 8090
pub const rig_port = 9000

// A scene gives new default providers at each start only to a function with this name.
fn main() -> u8 {
  with Disk = disks.FaultyDisk {} { program.main() }
}

// Plays a scene on a new forecourt, whose disk is healthy until `set_disk` says otherwise.
pub fn with_server(clock: Str = "manual", scene: fn()) {
  (listen, rig) = ("127.0.0.1:{register_port}", "127.0.0.1:{rig_port}")
  scenarios.run(main, settings: ["--listen", listen, "--rig", rig, "--clock", clock], () => {
    reconnect()
    scene()
  })
}

// Gives the register and the rig new connections, as they need after the server has stopped.
pub fn reconnect() {
  connect_to("register", register_port)
  connect_to("rig", rig_port)
}

pub type Stop = sigterm | kill | power_loss

pub fn stop_server(stop: Stop) {
  match stop {
    :sigterm => scenarios.send_sigterm()
    :kill => scenarios.kill()
    :power_loss => scenarios.power_loss()
  }
}

// Starts it again with the same data, on a healthy disk.
pub fn start_server() {
  set_disk(:healthy)
  scenarios.start([])
  reconnect()
}

pub fn restart(stop: Stop) {
  stop_server(stop)
  start_server()
}
