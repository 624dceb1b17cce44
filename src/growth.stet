// Keeps the tree within its budget of memory (see memory.stet).
import shared_state { Tx }
import ./memory
import ./refusal { Refusal }
import ./state { Shared, State }

// Fails if the tree couldn't take even one more file.
pub fn check_not_full() fails Refusal {
  needed =
    shared_state.read(Shared, state => memory.bytes_to_add(state.tree, memory.max_entry_bytes))
  if needed > memory.tree_budget() { fail Refusal.server_full }
}

// Makes a change that may add to the tree, unless what it adds wouldn't fit.
pub fn change_tree(change: pure fn(edit State, edit Tx) fails Refusal) fails Refusal {
  budget = memory.tree_budget()
  shared_state.change(Shared, (state, tx) => {
    before = state.tree.bytes_added
    change(edit state, edit tx)
    added = state.tree.bytes_added - before
    if added > 0 and memory.bytes_to_add(state.tree, added) > budget { fail Refusal.server_full }
  })
}
