// Starts and stops the built server.
import exec
import net
import settings

// Servers that run at once need different lanes.
pub fn port_of(lane: Int) -> net.Port {
  first_port = settings.port("PORT") else panic("PORT isn't set")
  net.Port(Int(first_port) + lane)
}

pub fn command(port: net.Port, options: [Text]) -> exec.Command {
  program = Env.get("PROGRAM") else panic("PROGRAM isn't set")
  exec.any_program(program, options + ["--listen=127.0.0.1:{port}"])
}

// Runs a scenario against a server of its own.
pub fn with_server<E>(
  memory: Setting? = none,
  volumes: [Text] = ["home", "usb"],
  capacity: Int = 1_000_000_000,
  speed: Int? = none,
  lane: Int = 0,
  scenario: fn(net.Port) fails E,
) {
  port = port_of(lane)
  var options = volumes.map(name => "--volume={name}={capacity}")
  if speed is some(bytes) { options.push("--speed={bytes}") }
  var start = exec.Start { output: :pipe, error: :inherit }
  if memory is some(limit) {
    start.settings.push(exec.EnvVar { name: "STET_MEMORY", value: limit })
  }

  :started(server) = exec.start(command(port, options), start) else panic("the server didn't start")
  if Exec.stream(server, :output)?.next() is none { panic("the server didn't start") }
  scenario(port)
  if exec.stop(server, :term, 10s) is not :exited(0) { panic("the server didn't stop cleanly") }
}
