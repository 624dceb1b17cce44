import sim
import ./helpers { at, plenty, tree_of }
import ./order { Order }
import ./protocol { Answer }
import ./state { State, swap_tree }

test "a window that leaves gives up its turns, even if the first try at closing it fails" {
  var start = State(tree_of("/home/d/ /home/d/a=1 /usb/d/ /usb/d/a=1"))
  var tx = shared_state.Tx.for_test()
  leaver = start.open_window()
  next = start.open_window()
  move_d = Order(:move_into(at("/usb")), at("/home"), Set.of(["d"]))
  moving = start.submit(edit tx, leaver, Frozen.of(move_d)).operation
  start.advance(edit tx, moving, 1, plenty)
  start.answer(edit tx, leaver, Answer { operation: moving, question: 1, choice: :merge })
  discard_d = Order(:discard, at("/home"), Set.of(["d"]))
  discarding = start.submit(edit tx, next, Frozen.of(discard_d)).operation
  for id in start.operations() { start.advance(edit tx, id, 1, plenty) }
  expect start.operations() == [moving, discarding] and not start.has_notices(next)

  // Closing the window panics for as long as the folder that it has opened is gone.
  tree = swap_tree(edit start, tree_of(""))
  with Shared = state.share(start) {
    simulate(only: [], () => {
      sim.allow_panics(1)
      _ = tasks.all(
        () => { _ = Window { id: leaver } },
        () => {
          while sim.panic_count() == 0 { _ = tasks.sleep(1ms) }
          _ = shared_state.change(Shared, (now, _) => swap_tree(edit now, tree))
        },
        () => tasks.within(3s, () => worker.run(1000)),
      )
    })

    notices = shared_state.change(Shared, (now, _) => now.take_notices(next))
    expect notices.any(
      notice => notice.value is :started(started) and started.operation == discarding
    )
  }
}
