import sim
import ./helpers { at, layout_of, plenty, read_notices, tree_of }
import ./order { Action }
import ./path { Name }
import ./worker

fn State.order(edit self, window: WindowId, action: Action, name: Name) -> OperationId {
  var tx = Tx.for_test()
  @submit(edit tx, window, Frozen.of(Order(action, at("/home"), Set.of([name])))).operation
}

fn State.tick(edit self, byte_limit: Size, budget: Int = plenty) {
  var tx = Tx.for_test()
  for id in @operations() { @advance(edit tx, id, byte_limit, budget) }
}

// Only a bug could do this.
pub fn swap_tree(edit state: State, take tree: Tree) -> Tree { replace(edit state.tree, tree) }

test "a window can have 100 operations, and the server 1,000" {
  var state = State(tree_of(""))
  for i in 0..10 {
    window = state.open_window()
    for j in 0..100 { _ = state.order(window, :discard, "{i}-{j}") }
    if i < 9 {
      expect state.order(window, :discard, "a") fails :too_many_operations
    }
  }

  late = state.open_window()
  expect state.order(late, :discard, "a") fails :server_full
}

test "a window that doesn't read holds up its own new operations, and nobody else's" {
  var state = State(tree_of("/home/a=1 /home/b=1"))
  slow = state.open_window()
  _ = state.order(slow, :copy_into(at("/usb")), "a")
  state.tick(1)
  while not state.is_behind(slow) {
    _ = state.order(slow, :discard, "nothing")
    state.tick(1)
  }

  _ = state.order(slow, :discard, "a")
  _ = state.order(state.open_window(), :discard, "b")
  state.tick(1)
  expect layout_of(state.tree) == "/home/a=1 /usb/a=1"

  _ = read_notices(edit state, slow)
  state.tick(1)
  expect layout_of(state.tree) == "/usb/a=1"
}

// The lines of one operation's account, as in "/home/a moved".
fn account_in(notices: [Frozen<Notice>], id: OperationId) -> List<Text> {
  var lines = List<Text>()
  for notice in notices {
    if notice.value is :account(page) and page.operation == id {
      for line in page.items { lines.push("{line.path} {line.outcome.name}") }
    }
  }

  lines
}

test "a window that's far behind still gets every account" {
  var state = State(tree_of("/home/long=100"))
  window = state.open_window()
  _ = state.order(window, :copy_into(at("/usb")), "long")
  var ids = List<OperationId>()
  while not state.is_behind(window) {
    ids.push(state.order(window, :discard, "nothing"))
    state.tick(0)
  }

  for _ in 0..100 { state.tick(1) }
  notices = read_notices(edit state, window)
  expect account_in(notices, 1) == ["/home/long copied"]
  for id in ids { expect account_in(notices, id) == ["/home/nothing failed"] }
}

test "an operation waits for its window to read, once its lines fill their budget" {
  var state = State(tree_of("/home/d/ /home/d/a=1 /home/d/b=1"))
  window = state.open_window()
  id = state.order(window, :copy_into(at("/usb")), "d")
  for place in ["/home/d", "/home/d/a", "/home/d/b"] {
    for _ in 0..3 { state.tick(10, budget: 1) }
    expect account_in(read_notices(edit state, window), id) == ["{place} copied"]
  }

  expect not state.has_operations()
}

test "progress is reported once in a tick, however many steps a sweep takes" {
  var state = State(tree_of("/home/d/ /home/d/a=1 /home/d/b=1")), tx = Tx.for_test()
  window = state.open_window()
  id = state.order(window, :discard, "d")
  state.tick(0, budget: 1)
  _ = read_notices(edit state, window)
  expect state.next_to_sweep(window) == id
  state.advance(edit tx, id, 0, 1, is_new_tick: false)
  notices = read_notices(edit state, window)
  expect notices.size == 1 and account_in(notices, id) == ["/home/d/b discarded"]
}

test "an aborted operation accounts for the files that it hadn't reached" {
  var state = State(tree_of("/home/d/ /home/d/a=1 /home/d/b=50 /home/d/e/ /home/d/e/c=1"))
  window = state.open_window()
  id = state.order(window, :move_into(at("/usb")), "d")
  has_started = each(true, false)
  if has_started { state.tick(10) }

  var tx = Tx.for_test()
  state.abort(edit tx, id, 0)
  state.tick(10)
  expect account_in(read_notices(edit state, window), id).sorted() == [
    if has_started { "/home/d partly_moved" } else { "/home/d canceled" },
    if has_started { "/home/d/a moved" } else { "/home/d/a canceled" },
    "/home/d/b canceled",
    "/home/d/e canceled",
    "/home/d/e/c canceled",
  ]
}

test "a canceled operation changes no more files, and keeps its turn until it has ended" {
  layout = "/home/d/ /home/d/a=1 /home/d/b=1"
  var state = State(tree_of(layout)), tx = Tx.for_test()
  window = state.open_window()
  id = state.order(window, each(Action.move_into(at("/usb")), Action.discard), "d")
  _ = state.order(state.open_window(), :discard, "d")
  state.cancel(edit tx, window, id, plenty)
  for place in ["/home/d/a", "/home/d/b", "/home/d"] {
    expect layout_of(state.tree) == layout
    state.tick(10, budget: 1)
    expect account_in(read_notices(edit state, window), id) == ["{place} canceled"]
  }

  expect layout_of(state.tree) == "/home/d/ /home/d/b=1"
}

test "one that's canceled while it waits ends at once, if its whole account fits" {
  var state = State(tree_of("/home/d/ /home/d/a=1")), tx = Tx.for_test()
  window = state.open_window()
  _ = state.order(window, :discard, "d")
  id = state.order(window, :discard, "d")
  state.cancel(edit tx, window, id, 1000)
  expect account_in(read_notices(edit state, window), id)
    == ["/home/d/a canceled", "/home/d canceled"]
}

test "otherwise it keeps its place, and ends as canceled in its turn, even after an abort" {
  var state = State(tree_of("/home/d/ /home/d/a=1")), tx = Tx.for_test()
  window = state.open_window()
  first = state.order(window, :copy_into(at("/usb")), "d")
  id = state.order(window, each(Action.move_into(at("/usb")), Action.discard), "d")
  state.cancel(edit tx, window, id, each(0, 1))
  expect state.operations() == [first, id] and not state.has_notices(window)

  state.advance(edit tx, first, 10, plenty)
  if each(true, false) { state.abort(edit tx, id, 0) }
  state.tick(10)
  notices = read_notices(edit state, window)
  expect account_in(notices, id) == ["/home/d/a canceled", "/home/d canceled"]
  expect notices[notices.size - 1].value is :ended(ended) and ended.ending is :canceled
  expect layout_of(state.tree) == "/home/d/ /home/d/a=1 /usb/d/ /usb/d/a=1"
}

test "a step that panics ends only its own operation, which frees its room" {
  var state = State(tree_of("/home/a=50 /home/b=1"))
  window = state.open_window()
  broken = state.order(window, :move_into(at("/usb")), "a")
  state.tick(1)
  _ = state.order(window, :copy_into(at("/usb")), "b")
  state.tree.remove(at("/home/a"))  // Only a bug could do this.

  with Shared = share(state) {
    simulate(only: [], () => {
      sim.allow_panics(1)
      _ = tasks.within(1s, () => worker.run(1000))
    })

    notices = shared_state.change(Shared, (now, _) => now.take_notices(window))
    expect notices.any(notice => {
      notice.value is :ended(ended) and ended.operation == broken and ended.ending == :aborted
    })

    expect account_in(notices, broken) == ["/home/a failed"]
    expect shared_state.read(Shared, now => layout_of(now.tree)) == "/home/b=1 /usb/b=1"
    expect shared_state.read(Shared, now => now.tree.volumes.at("usb").reserved) == Tally {}
  }
}

test "a window that leaves during a move leaves no emptied folders behind" {
  var state = State(tree_of("/home/d/ /home/d/e/ /home/d/e/f/ /home/d/e/f/a=1 /home/d/z=50"))
  window = state.open_window()
  _ = state.order(window, :move_into(at("/usb")), "d")
  state.tick(10)
  while not state.close_window(window, plenty) {}
  expect layout_of(state.tree)
    == "/home/d/ /home/d/z=50 /usb/d/ /usb/d/e/ /usb/d/e/f/ /usb/d/e/f/a=1"
  expect state.tree.volumes.at("usb").reserved == Tally {}
}

type Stage = waiting | asking | copying

// Returns the memory that it takes to close a window whose operation has this many files to go.
fn memory_to_close(action: Action, stage: Stage, file_count: Int) -> Int {
  var state = State(tree_of("/home/d/ /home/d/a=50 /home/d/e/"))
  for i in 0..file_count {
    for folder in ["/home/d", "/home/d/e"] { state.create(at("{folder}/x{i}"), :file(0, "")) }
  }

  if stage is :asking { state.create(at("/usb/d"), :folder) }
  window = state.open_window()
  _ = state.order(window, action, "d")
  if stage is not :waiting { state.tick(1) }
  expect state.has_operations()

  before = Sim.bytes_allocated()
  while not state.close_window(window, plenty) {}
  expect not state.has_operations()
  Sim.bytes_allocated() - before
}

// Returns the memory that it takes to end the first in a line, on a draft of the state.
fn memory_to_leave(line_size: Int, ending: Ending) -> Int {
  var state = State(tree_of("")), tx = Tx.for_test()
  window = state.open_window()
  id = state.order(window, :discard, "a")
  for _ in 1..line_size { _ = state.order(state.open_window(), :discard, "a") }
  var draft = copy state
  before = Sim.bytes_allocated()
  if ending is :canceled { draft.cancel(edit tx, window, id, plenty) }
  if ending is :aborted { draft.abort(edit tx, id, 0) }
  draft.advance(edit tx, id, 0, plenty)
  used = Sim.bytes_allocated() - before
  expect draft.operations() == state.operations()[1..]
  used
}

test "ending an operation takes little memory for each one that's waiting" {
  expect memory_to_leave(200, each(Ending.all)) < 200 * 200
}

// A cleanup that runs out of memory would leave its operations holding their places.
test "closing a window takes no memory for the files that its operations hadn't reached" {
  action = each(Action.copy_into(at("/usb")), Action.move_into(at("/usb")), Action.discard)
  stage = each(Stage.all)

  // A discard asks nothing and copies nothing, so only its size can keep it going.
  few = 2000
  growth = memory_to_close(action, stage, 2 * few) - memory_to_close(action, stage, few)
  expect growth < few
}
