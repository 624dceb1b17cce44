// Shares out the process's memory. The shared state refuses a change that adds rows once 75% of the
// limit is in use, and most others at 80%. So an operation keeps whatever can grow in tables, and
// needs no new row to end, which leaves it the memory between the two.
import runtime
import serving
import shared_state { Tx }
import tasks
import server/config
import ./refusal { Refusal }
import ./state { Shared, State }
import ./tree

// Returns how many more bytes one task may take. That shrinks as memory fills, but never to
// nothing.
pub fn spare() -> Int {
  limit = runtime.read(:memory_limit) else return Int.max_value()
  in_use = runtime.read(:memory) else return Int.max_value()
  max(serving.may_hold(in_use, limit), 64 << 10)
}

// Returns how many bytes of accounts a window may have waiting to be sent. A step takes several
// times that while it runs, and other windows need their share.
pub fn account_budget() -> Int { spare() / 16 }

// Like `account_budget`, for an account that's written all at once. It's held twice meanwhile.
pub fn withdrawal_budget() -> Int { max(bytes_below(75) / 2, account_budget()) }

// Returns how many more bytes the tree may take. It stops growing at 70%, and its last growth has
// to stay short of 75%, or there'd be no memory for a new window or a discard.
fn tree_budget() -> Int {
  if config.has_memory_for_growth() { bytes_below(74) } else { 0 }
}

// Fails if the tree couldn't take even one more file.
pub fn check_not_full() fails Refusal {
  needed = shared_state.read(Shared, state => state.tree.memory_to_add(tree.max_entry_memory))
  if needed > tree_budget() { fail Refusal.server_full }
}

// Makes a change that may add to the tree, unless what it adds wouldn't fit.
pub fn change_tree(change: pure fn(edit State, edit Tx) fails Refusal) fails Refusal {
  budget = tree_budget()
  shared_state.change(Shared, (state, tx) => {
    before = state.tree.bytes_added
    change(edit state, edit tx)
    added = state.tree.bytes_added - before
    if added > 0 and state.tree.memory_to_add(added) > budget { fail Refusal.server_full }
  })
}

// Returns how far long-lived memory is below this percentage of the limit.
fn bytes_below(percent: Int) -> Int {
  limit = runtime.read(:memory_limit) else return Int.max_value()
  in_use = runtime.read(:memory_long_lived) else return Int.max_value()
  limit / 100 * percent - in_use
}

// Returns true if work was stopped for want of memory. The shared state panics, if it can't grow.
pub fn caused(stop: tasks.StopReport) -> Bool {
  stop.reason is :memory or not config.has_memory_for_growth()
}
