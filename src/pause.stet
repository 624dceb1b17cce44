// A window's calls are carried out in order, so a cancel can be held up by those before it. They
// may be slow, or have more replies than can be kept. This pauses the window's operations
// meanwhile, so that the cancel isn't too late.
import net
import shared_state
import server/listener { Connection }
import ./state { Shared, WindowId }

// A shorter burst of calls seldom costs the operations a tick.
const check_interval = 250ms

// A window that never lets up would never see its operations end, so a pause lasts for this many
// bytes of calls at most.
const max_bytes_per_pause = 8 << 20

pub type Pause {
  window: WindowId,
  checked_at: MonotonicTime,
  bytes_heard: Int? = none,  // since a cancel may have been waiting
  pub readonly is_on: Bool = false,
}

pub fn Pause.new(window: WindowId) -> Pause { Pause { window, checked_at: Clock.monotonic() } }

// Call this before a wait in which no call is read.
pub fn Pause.begin(edit self) { @set(@bytes_heard else 0) }

// Call this after each read, with the line if there was one, and before that's carried out.
pub fn Pause.review(edit self, connection: Connection, line: [u8]) {
  now = Clock.monotonic()
  if @bytes_heard is none and now - @checked_at < check_interval { return }

  @checked_at = now
  input = connection.buffered()
  whole_lines = input[..input.find_last('\n') else 0]
  may_be_canceling = Net.peek(connection.socket) is :has_input
    or may_have_cancel(line)
    or may_have_cancel(whole_lines)
  @set(if may_be_canceling { (@bytes_heard else 0) + line.size } else { none })
}

// JSON can also spell each of that word's letters with an escape.
fn may_have_cancel(input: [u8]) -> Bool { input.contains(`"cancel"`) or input.contains(`\u006`) }

fn Pause.set(edit self, bytes_heard: Int?) {
  @bytes_heard = bytes_heard
  is_on = bytes_heard is some(bytes) and bytes < max_bytes_per_pause
  if replace(edit @is_on, is_on) == is_on { return }
  shared_state.change(Shared, (state, _) => state.set_paused(@window, is_on))
}
