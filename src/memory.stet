// Shares out the process's memory. The shared state refuses a change that adds rows once 75% of the
// limit is in use, and most others at 80%. So an operation keeps whatever can grow in tables, and
// needs no new row to end, which leaves it the room between the two.
import runtime
import shared_state { Tx }
import tasks
import server/config
import ./refusal { Refusal }
import ./state { Shared, State }

// Even a full server has this much for each window's account, so that operations can end.
const min_account_room = 16 << 10

// Returns how many bytes of accounts a window may have waiting to be sent. A step takes several
// times that while it runs, and other windows need their share.
pub fn account_room() -> Int {
  in_use = max(long_lived(), runtime.read(:memory) else 0)  // A test has no such reading.
  max(spare(in_use) / 16, min_account_room)
}

// Makes a change, unless the lines that it sends won't fit. Some can't be sent in pieces, such as
// those of a folder that's renamed.
pub fn change_if_it_fits(change: pure fn(edit State, edit Tx) fails Refusal) fails Refusal {
  limit = max(spare(long_lived()), 2 * min_account_room)
  shared_state.change(Shared, (state, tx) => {
    before = state.account_bytes_queued
    change(edit state, edit tx)
    if state.account_bytes_queued - before > limit { fail Refusal.server_full }
  })
}

// Returns true if work was stopped for want of memory. The shared state panics, if it can't grow.
pub fn caused(stop: tasks.StopReport) -> Bool {
  stop.reason is :memory or not config.has_memory_for_growth()
}

fn long_lived() -> Int { runtime.read(:memory_long_lived) else 0 }

// Returns how many more bytes fit below 75% of the limit, which may be negative.
fn spare(in_use: Int) -> Int {
  (runtime.read(:memory_limit) else Int.max_value()) / 4 * 3 - in_use
}
