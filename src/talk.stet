// Handles one connection: it reads each call, and sends the replies and the window's notices.
import json
import net
import shared_state
import tasks
import server/listener
import ./calls
import ./memory
import ./protocol { BadCall, Call, Goodbye, GoodbyeReason, Notice, Reply }
import ./state { Shared, WindowId, notice_added_for }
import ./worker

const max_line_size = 1 << 20

pub const options: listener.Options = listener.Options {
  idle_timeout: forever,  // A file window may stay open all day without making a call.
  read_timeout: 60s,
  shutdown_timeout: 4s,
  files_per_connection: 0,
  memory_per_connection: 2 * max_line_size,
}

// However the connection ends, even in a panic, its Window is dropped, and that runs the cleanup.
unique type Window { id: WindowId } cleanup close_window(id)

// Nothing else would end the window's operations, so this waits out a shortage of memory, for
// longer than the 5 s that a cleanup gets after its task is stopped.
fn close_window(id: WindowId) {
  tasks.uncanceled(forever, () => {
    while not try_to_close(id) and not listener.is_draining() { _ = tasks.sleep(1s) }
  })
}

fn try_to_close(id: WindowId) -> Bool {
  tasks.isolated(() => {
    loop {
      room = memory.account_room()
      if shared_state.change(Shared, (state, _) => state.close_window(id, room)) { break }
    }
  }) catch stop {
    Log.line("a window couldn't be closed, so that will be tried again: {stop}")
    return false
  }

  true
}

pub fn handle_connection(edit connection: listener.Connection) {
  window = Window { id: shared_state.change(Shared, (state, _) => state.open_window()) }
  loop {
    // No call is read until these are sent, so a window that doesn't read can't pile up more work.
    is_sweeping = worker.sweep_for(window.id)
    for notice in take shared_state.change(Shared, (state, _) => state.take_notices(window.id)) {
      connection.send("{json.encode(notice)}\n")
    }

    if is_sweeping { _ = tasks.yield_now() }
    connection.mark_idle()
    line = wait_for_line(edit connection, window.id, is_sweeping) catch :too_long {
      is_call = looks_like_call(connection.buffered())
      connection.skip_line()
      send_reply(edit connection, :bad_call(BadCall { problem: "the line is over 1 MiB" }))
      if is_call { continue }
      return
    } else continue

    call = json.decode_strict<Call>(line) catch e {
      send_reply(edit connection, :bad_call(BadCall { problem: "{e}" }))
      if looks_like_call(line) { continue }
      return
    }

    connection.send(calls.reply_to(window.id, call))
  }
}

// A mistake in a call keeps the connection, but a client of some other protocol loses it.
fn looks_like_call(line: [u8]) -> Bool { line.starts_with("\{") }

// Returns none if there's a notice to send first, or a sweep to go on with.
fn wait_for_line(
  edit connection: listener.Connection,
  window: WindowId,
  is_sweeping: Bool,
) -> List<u8>? {
  connection.read_line_or(
    max_line_size,
    notice_added_for(window),
    () => is_sweeping or shared_state.read(Shared, state => state.has_notices(window)),
  )
}

fn send_reply(edit connection: listener.Connection, reply: Reply) { connection.send(reply.line()) }

// The listener calls this whenever a connection ends, unless handle_connection returned normally.
pub fn send_goodbye(socket: net.Conn, end: listener.EndReason) {
  reason: GoodbyeReason = match end {
    :full => :server_full
    :draining => :shutting_down
    :idle => :too_slow
    :too_long | :stopped(_) | :closed | :aborted => return
  }

  _ = Net.write(socket, "{json.encode(Notice.goodbye(Goodbye { reason }))}\n")
}
