// A window's calls are carried out in order, so a cancel can be held up by those before it. They
// may be slow, or have more replies than can be kept. This pauses the window's operations
// meanwhile, so that the cancel isn't too late.
import net
import shared_state
import server/listener { Connection }
import ./state { Shared, WindowId }

// A shorter burst of calls seldom costs the operations a tick.
const check_interval = 250ms

// A window that never lets up would never see its operations end, so a pause lasts for this many
// bytes of calls at most.
const max_bytes_per_pause = 8 << 20

type Stage =
  | off
  | on(bytes_heard: Int)
  | given_way  // It stays so until no cancel can be waiting.

// Returns the stage after more bytes of calls, while a cancel may still be waiting.
fn Stage.after(self, bytes: Int) -> Stage {
  total = match self {
    :off => bytes
    :on(bytes_heard) => bytes_heard + bytes
    :given_way => return :given_way
  }

  if total < max_bytes_per_pause { :on(total) } else { :given_way }
}

expect Stage.off.after((8 << 20) - 2).after(1) == :on((8 << 20) - 1)
expect Stage.off.after((8 << 20) - 1).after(1).after(0) == :given_way

pub type Pause { window: WindowId, checked_at: MonotonicTime, stage: Stage = :off }

pub fn Pause.new(window: WindowId) -> Pause { Pause { window, checked_at: Clock.monotonic() } }

pub fn Pause.is_on(self) -> Bool { @stage is :on(_) }

// Call this before a wait in which no call is read.
pub fn Pause.begin(edit self) {
  if @stage is :off { @set(:on(0)) }
}

// Call this after each read, with the line if there was one, and before that's carried out.
pub fn Pause.review(edit self, connection: Connection, line: [u8]?) {
  now = Clock.monotonic()
  if @stage is :off and now - @checked_at < check_interval { return }

  @checked_at = now
  may_be_canceling =
    may_have_unread_cancel(connection) or (line is some(call) and may_have_cancel(call))
  @set(if may_be_canceling { @stage.after(line?.size else 0) } else { :off })
}

// What's still in the socket can't be seen, so any of it may be a cancel.
fn may_have_unread_cancel(connection: Connection) -> Bool {
  input = connection.buffered()
  whole_lines = input[..input.find_last('\n') else 0]
  Net.peek(connection.socket) is :has_input or may_have_cancel(whole_lines)
}

// JSON can also spell each of that word's letters with an escape.
fn may_have_cancel(input: [u8]) -> Bool { input.contains(`"cancel"`) or input.contains(`\u006`) }

fn Pause.set(edit self, stage: Stage) {
  was_on = @is_on()
  @stage = stage
  is_on = @is_on()
  if is_on != was_on {
    shared_state.change(Shared, (state, _) => state.set_paused(@window, is_on))
  }
}
