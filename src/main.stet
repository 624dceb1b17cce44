// fileops --listen HOST:PORT --volume NAME=BYTES... [--speed BYTES]
//
// Copies, moves and discards files in a simulated tree, for any number of file windows at once.
import cli
import net
import tasks
import server/listener
import ./account
import ./operation
import ./path { Name }
import ./state { Shared, State }
import ./talk
import ./tree { Tree }
import ./volume { ByteCount }
import ./worker { Speed }

// Only a window's own answer reaches an operation.
claim never uses operation.Operation.answer except [State.answer]

// An account's lines leave it only in a step, which queues them, or when its window has gone.
claim never uses account.Account.take_unsent except [State.advance, State.close_window]

data Options {
  listen: net.Address,               // where windows connect
  volumes: List<(Name, ByteCount)>,  // a volume and its capacity
  speed: Speed = 100_000_000,        // how many bytes each operation copies in a second
}
  where volumes.size > 0, "give at least one --volume",
    Map.of_pairs(volumes).size == volumes.size, "two volumes have the same name"

Options is cli.Cli { volumes as "--volume NAME=BYTES", speed as "--speed BYTES" }

// The exit code is 2 for a bad option, and 1 for any other failure.
fn main() {
  Options { listen: address, volumes, speed } = cli.read<Options>("fileops")
  with Shared = state.share(State(Tree(volumes))) {
    has_listened = listener.serve(
      address.host,
      address.port,
      talk.options,
      port => Console.line("listening on {address.line_with_port(port)}"),
      connection => talk.handle_connection(edit connection),
      talk.send_goodbye,
      background: () => worker.run(speed),
    )
    if not has_listened { tasks.quit(1) }
  }
}
