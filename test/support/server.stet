// Starts and stops the built server.
import exec
import net
import settings

// Runs a scenario against a server of its own. Those that run at once need different lanes.
pub fn with_server<E>(
  memory: Setting? = none,
  volumes: [Text] = ["home", "usb"],
  capacity: Int = 1_000_000_000,
  lane: Int = 0,
  scenario: fn(net.Port) fails E,
) {
  program = Env.get("PROGRAM") else panic("PROGRAM isn't set")
  first_port = settings.port("PORT") else panic("PORT isn't set")
  port = net.Port(Int(first_port) + lane)
  var options = volumes.map(name => "--volume={name}={capacity}")
  options.push("--listen=127.0.0.1:{port}")
  var start = exec.Start { output: :pipe, error: :inherit }
  if memory is some(limit) {
    start.settings.push(exec.EnvVar { name: "STET_MEMORY", value: limit })
  }

  :started(server) =
    exec.start(exec.any_program(program, options), start) else panic("the server didn't start")
  if Exec.stream(server, :output)?.next() is none { panic("the server didn't start") }
  scenario(port)
  if exec.stop(server, :term, 10s) is not :exited(0) { panic("the server didn't stop cleanly") }
}
