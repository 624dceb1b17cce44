// Handles one connection, with two tasks. The *hearer*, here, carries out each call, and queues the
// replies and the window's notices. The sender writes them (see sender.stet). So a window that's
// slow to read is still heard, and if its own calls hold up a cancel, see pause.stet.
import json
import net
import shared_state
import tasks
import server/listener
import ./calls
import ./memory
import ./pause { Pause }
import ./protocol { BadCall, Call, Goodbye, GoodbyeReason, Notice, Reply }
import ./sender { SendQueue, Unsent }
import ./state { Shared, WindowId, hearer_wakeup }
import ./worker

const max_line_size = 1 << 20

pub const options: listener.Options = listener.Options {
  idle_timeout: forever,  // A file window may stay open all day without making a call.
  read_timeout: 60s,
  shutdown_timeout: 4s,
  files_per_connection: 0,
  memory_per_connection: 2 * max_line_size,
}

// However the connection ends, even in a panic, its Window is dropped, and that runs the cleanup.
unique type Window { id: WindowId } cleanup close_window(id)

// Nothing else would end the window's operations, so this waits out a shortage of memory, for
// longer than the 5 s that a cleanup gets after its task is stopped.
fn close_window(id: WindowId) {
  tasks.uncanceled(forever, () => {
    while not try_to_close(id) and not listener.is_draining() { _ = tasks.sleep(1s) }
  })
}

fn try_to_close(id: WindowId) -> Bool {
  tasks.isolated(() => {
    loop {
      budget = memory.account_budget()
      if shared_state.change(Shared, (state, _) => state.close_window(id, budget)) { break }
    }
  }) catch stop {
    Log.line("a window couldn't be closed, so that will be tried again: {stop}")
    return false
  }

  true
}

pub fn handle_connection(edit connection: listener.Connection) {
  window = Window { id: shared_state.change(Shared, (state, _) => state.open_window()) }
  (id, socket) = (window.id, connection.socket)
  with Unsent = SendQueue() {
    (end, _) = tasks.all(
      () => {
        var end: listener.EndReason? = none
        hear_calls(edit connection, id) catch reason { end = reason }

        // Its operations end now, but it's still sent what has been queued.
        close_window(id)
        sender.close(id)
        end
      },
      () => sender.run(id, socket),
    )

    if end is some(reason) { fail reason }
  }
}

// ## Hearing calls

type Input =
  | line(List<u8>)
  | long_line   // It's over the limit, and hasn't been read.
  | other_work  // There's a notice to queue, a sweep to go on with, or a pause to review.

// Returns if the client speaks some other protocol.
fn hear_calls(edit connection: listener.Connection, window: WindowId) {
  var pause = Pause(window)
  loop {
    is_sweeping = keep_output_flowing(window, pause)
    match wait_for_input(edit connection, window, pause, is_sweeping) {
      :line(line) => {
        pause_until_reply_fits(window, edit pause)
        pause.review(connection, line)
        if not serve_line(connection, window, line) { return }
      }
      :long_line => if not refuse_long_line(edit connection, window) { return }
      :other_work => pause.review(connection, none)
    }
  }
}

// Takes a step of the window's sweep, if it has one, and queues its notices. Returns true if it
// took a step.
fn keep_output_flowing(window: WindowId, pause: Pause) -> Bool {
  is_sweeping = not pause.is_on() and worker.sweep_for(window)
  sender.add_notices(window)
  if is_sweeping { _ = tasks.yield_now() }
  is_sweeping
}

// It also stops waiting once all has been sent, so that a sweep can go on, and a shutdown needn't
// wait.
fn wait_for_input(
  edit connection: listener.Connection,
  window: WindowId,
  pause: Pause,
  is_sweeping: Bool,
) -> Input {
  was_sending = sender.is_sending()
  if not was_sending { connection.mark_idle() }
  line = connection.read_line_or(max_line_size, hearer_wakeup(window), () => {
    pause.is_on()
      or ((is_sweeping or was_sending) and not sender.is_sending())
      or shared_state.read(Shared, state => state.has_notices(window))
  }) catch :too_long {
    return :long_line
  }

  :line(line else return :other_work)
}

// A window that doesn't read mustn't pile up replies without end.
fn pause_until_reply_fits(window: WindowId, edit pause: Pause) {
  if sender.can_queue_reply() { return }
  pause.begin()
  sender.wait_to_queue_reply(window)
}

// Carries out a call, and queues its reply. Returns false if the connection should end.
fn serve_line(connection: listener.Connection, window: WindowId, line: [u8]) -> Bool {
  call = json.decode_strict<Call>(line) catch e {
    send_reply(connection, window, bad_call("{e}"))
    return looks_like_call(line)
  }

  sender.add_notices(window)
  send_reply(connection, window, calls.reply_to(window, call))
  true
}

// Returns false if the connection should end.
fn refuse_long_line(edit connection: listener.Connection, window: WindowId) -> Bool {
  is_call = looks_like_call(connection.buffered())
  connection.skip_line()
  send_reply(connection, window, bad_call("the line is over 1 MiB"))
  is_call
}

// A mistake in a call keeps the connection, but a client of some other protocol loses it.
fn looks_like_call(line: [u8]) -> Bool { line.starts_with("\{") }

fn bad_call(problem: Str) -> Text { Reply.bad_call(BadCall { problem }).line() }

fn send_reply(connection: listener.Connection, window: WindowId, take reply: Text) {
  sender.add_reply(window, reply, is_followed: connection.buffered().has('\n'))
}

// ## Goodbyes

// The listener calls this whenever a connection ends, unless handle_connection returned normally.
pub fn send_goodbye(socket: net.Conn, end: listener.EndReason) {
  reason: GoodbyeReason = match end {
    :full => :server_full
    :draining => :shutting_down
    :idle => :too_slow
    :too_long | :stopped(_) | :closed | :aborted => return
  }

  _ = Net.write(socket, "{json.encode(Notice.goodbye(Goodbye { reason }))}\n")
}
