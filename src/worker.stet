// Drives the operations. In each tick, every one takes a step, so they all run at once.
import shared_state
import tasks
import ./growth
import ./memory
import ./refusal { Refusal }
import ./state { Shared, State, WindowId }
import ./turns { OperationId }
import ./volume { ByteCount }

const ticks_per_second = 10

// The bytes that one operation copies in a second.
pub type Speed = ByteCount where it >= ticks_per_second

pub fn run(speed: Speed) {
  var tick = 0  // within the second
  while state.operation_added.wait_until(
    forever,
    () => shared_state.read(Shared, State.has_operations),
  ) {
    // A second's limits add up to the speed, even if that doesn't divide evenly.
    byte_limit = (speed + tick) / ticks_per_second
    tick = (tick + 1) % ticks_per_second
    for id in shared_state.read(Shared, State.operations) {
      _ = advance(id, byte_limit, is_new_tick: true)

      // Its window takes the new lines now, or they'd use up the budget of that window's next one.
      if tasks.sleep(0s) is not :woke { return }
    }

    if tasks.sleep(1s / ticks_per_second) is not :woke { return }
  }
}

// Takes a step between ticks, so that a sweep with little memory isn't slower than its window
// reads. Returns false if the window has none that can go on.
pub fn sweep_for(window: WindowId) -> Bool {
  id = shared_state.read(Shared, state => state.next_to_sweep(window)) else return false
  advance(id, 0, is_new_tick: false)
}

// A step that panics or runs out of memory changes nothing, and stops only its own operation. But a
// sweep waits for memory, since it needs little, and a discard is the only way to get more.
fn advance(id: OperationId, byte_limit: Size, is_new_tick: Bool) -> Bool {
  tasks.isolated(() => take_step(id, byte_limit, is_new_tick)) catch stop {
    Log.line("a step of operation {id} was stopped: {stop}")
    is_short = stop is not tasks.StopReport(report) or memory.caused(report)
    if not (is_short and shared_state.read(Shared, state => state.only_sweeps(id))) { abort(id) }
    return false
  }

  true
}

// The tree stops growing where it does for a call, which leaves memory for accounts and discards.
fn take_step(id: OperationId, byte_limit: Size, is_new_tick: Bool) fails Refusal {
  budget = memory.account_budget()
  growth.change_tree((state, tx) => state.advance(edit tx, id, byte_limit, budget, is_new_tick))
}

fn abort(id: OperationId) {
  tasks.isolated(() => {
    budget = memory.account_budget()
    shared_state.change(Shared, (state, tx) => state.abort(edit tx, id, budget))
  }) catch stop {
    Log.line("operation {id} couldn't be aborted, so its step will be tried again: {stop}")
  }
}
