// Sends one window its replies and notices, in order. It's a task of its own, so that the window's
// calls are still heard while it's slow to read.
import json
import net
import shared_state
import tasks
import server/listener { EndReason }
import ./memory
import ./protocol { Notice }
import ./state { Shared, WindowId, hearer_wakeup }

const write_timeout = 60s

// Replies to calls that arrived together are joined, up to this size.
const max_joined_bytes = 16 << 10

// The most that's kept of a window's unsent replies, however much memory there is.
const max_reply_bytes = 8 << 20

const message_added = tasks.Notify.new()

type Message = notice(Frozen<Notice>) | replies(Text)

pub type SendQueue {
  messages: Deque<Message> = Deque(),
  reply_bytes: Int = 0,  // in those, and in the one that's being written
  is_writing: Bool = false,
  is_closed: Bool = false,
}

// Each connection has its own.
pub shared port Unsent = SendQueue {
  add_notice,
  add_reply,
  close,
  next,
  mark_written,
  is_sending,
  unsent_reply_bytes,
}

pub fn SendQueue.new() -> SendQueue { SendQueue {} }

fn SendQueue.add_notice(edit self, notice: Frozen<Notice>) { @messages.push_back(:notice(notice)) }

fn SendQueue.add_reply(edit self, take reply: Text) {
  @reply_bytes += reply.size
  if edit @messages.last() is some(:replies(text)) and text.size + reply.size <= max_joined_bytes {
    text.add(reply)
  } else {
    @messages.push_back(:replies(reply))
  }
}

fn SendQueue.close(edit self) { @is_closed = true }

// The caller has to write the message, and then call `mark_written`.
fn SendQueue.next(edit self) -> tasks.Next<Message> {
  message = @messages.pop_front() else return if @is_closed { :done } else { :not_yet }
  @is_writing = true
  :ok(message)
}

fn SendQueue.mark_written(edit self, reply_bytes: Int) {
  @is_writing = false
  @reply_bytes -= reply_bytes
}

fn SendQueue.is_sending(self) -> Bool { not @messages.is_empty() or @is_writing }

fn SendQueue.unsent_reply_bytes(self) -> Int { @reply_bytes }

// ## For the hearer

// Queues the window's new notices. The state counts them as unsent until they've been written.
pub fn add_notices(window: WindowId) {
  if not shared_state.read(Shared, state => state.has_notices(window)) { return }
  for notice in shared_state.change(Shared, (state, _) => state.take_notices(window)) {
    Unsent.add_notice(notice)
  }

  flush(window)
}

// If another call has already arrived, a short reply may wait for that one's.
pub fn add_reply(window: WindowId, take reply: Text, is_followed: Bool) {
  Unsent.add_reply(reply)
  if not is_followed or Unsent.unsent_reply_bytes() >= max_joined_bytes { flush(window) }
}

pub fn is_sending() -> Bool { Unsent.is_sending() }

pub fn can_queue_reply() -> Bool {
  Unsent.unsent_reply_bytes() < min(memory.account_budget(), max_reply_bytes)
}

pub fn wait_to_queue_reply(window: WindowId) fails EndReason {
  flush(window)
  if not hearer_wakeup(window).wait_until(forever, can_queue_reply) { fail EndReason.aborted }
}

// `run` then returns, once it has sent everything.
pub fn close(window: WindowId) {
  Unsent.close()
  flush(window)
}

fn flush(window: WindowId) { message_added.derive(Int(window)).wake_all() }

// ## The task that sends

pub fn run(window: WindowId, socket: net.ConnId) fails EndReason {
  loop {
    match Unsent.next() {
      :ok(:replies(text)) => {
        write(socket, text)
        Unsent.mark_written(text.size)
      }
      :ok(:notice(notice)) => {
        write(socket, json.encode(notice) + "\n")
        shared_state.change(Shared, (state, _) => state.mark_sent(window, notice))
        Unsent.mark_written(0)
      }
      :not_yet => {
        hearer_wakeup(window).wake_all()  // It may be waiting for all to be sent.

        // A shutdown cancels an idle connection, which still has to be told goodbye.
        _ = tasks.uncanceled(forever, () => message_added.derive(Int(window)).wait())
      }
      :done => return
    }
  }
}

fn write(socket: net.ConnId, text: Str) fails EndReason {
  if tasks.idle_write_timeout(write_timeout, () => Net.write(socket, text)) is not :sent {
    fail EndReason.aborted
  }
}
