// The built server doesn't start with bad options, or on a port that's taken.
import exec
import ./support/server { command, port_of, with_server }

fn expect_exit(code: Int, options: [Text]) {
  run = exec.run(command(port_of(0), options), timeout: 30s)
  if run.code() != code { panic("with {options}, it exited with {run.code()}") }
  if run.unchecked_output.contains("listening") or run.error.contains("listening") {
    panic("with {options}, it said that it was listening")
  }
}

fn main() {
  expect_exit(2, [])
  expect_exit(2, ["--volume", "home=1000", "--volume", "home=100"])
  expect_exit(2, ["--volume", "home=1000", "--speed", "9"])
  with_server(_ => expect_exit(1, ["--volume", "home=1000"]))
}
