import shared_state { Tx }
import ./helpers { at, tree_of }
import ./order { Order }
import ./state { State }

// Returns how much of a large file is copied in the first second.
fn bytes_in_a_second(speed: Speed) -> Int {
  var start = State(tree_of("/home/big=500 /home/to/")), tx = Tx.for_test()
  window = start.open_window()
  order = Order(:copy_into(at("/home/to")), at("/home"), Set.of(["big"]))
  _ = start.submit(edit tx, window, Frozen.of(order))
  with Shared = state.share(start) {
    _ = tasks.within(950ms, () => run(speed))
    notices = shared_state.change(Shared, (now, _) => now.take_notices(window))
    :progress(progress) = notices[notices.size - 1].value else panic("there's no progress")
    progress.handled.bytes
  }
}

test "an operation copies at its speed" {
  speed = each(10..=40)
  expect bytes_in_a_second(speed) == speed
}
