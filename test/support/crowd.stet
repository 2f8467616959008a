// A server with few places for connections, and the scientists who fill them.
import exec
import net
import ./client { ask, check_reply, connect }
import ./server { Server }

// Half of the server's 256 MiB, at 8 MiB for each connection.
pub const places = 16

pub const greeting = "OK ready lanes=8 lane-capacity=400000000 max-tag-length=32"

pub fn start_server() -> Server {
  server.start(variables: [exec.EnvVar { name: "STET_MEMORY", value: "256M" }])
}

// Connects that many scientists, who each agree on settings.
pub fn admit(port: net.Port, count: Size) -> List<net.Conn> {
  List.filled_by(count, _ => {
    scientist = connect(port, greeting)
    check_reply(ask(scientist, "SETTINGS 8 1"), "OK agreed tag-length=8 mismatches=1")
    scientist
  })
}

pub fn add_first_samples(scientists: [net.Conn]) {
  for scientist in scientists {
    check_reply(ask(scientist, "ADD a ACGT 1"), "OK added a samples=1")
  }
}
