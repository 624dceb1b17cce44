// Handles one connection: it reads each call and sends the reply.
import json
import net
import server/listener
import ./calls
import ./protocol { BadCall, Call, Goodbye, GoodbyeReason, Notice, Reply }

const max_line_size = 1 << 20

pub const options: listener.Options = listener.Options {
  idle_timeout: forever,  // A file window may stay open all day without making a call.
  read_timeout: 60s,
  shutdown_timeout: 4s,
  files_per_connection: 0,
  memory_per_connection: 2 * max_line_size,
}

pub fn handle_connection(edit connection: listener.Connection) {
  loop {
    connection.mark_idle()
    line = connection.read_line(max_line_size)
    call = json.decode_strict<Call>(line) catch e {
      send_reply(edit connection, :bad_call(BadCall { problem: "{e}" }))

      // A mistake in a call keeps the connection, but a client of some other protocol loses it.
      if line.starts_with("\{") { continue }
      return
    }

    send_reply(edit connection, calls.reply_to(call))
  }
}

fn send_reply(edit connection: listener.Connection, reply: Reply) {
  connection.send("{json.encode(reply)}\n")
}

// The listener calls this whenever a connection ends, unless handle_connection returned normally.
pub fn send_goodbye(socket: net.Conn, end: listener.EndReason) {
  reason: GoodbyeReason = match end {
    :full => :server_full
    :draining => :shutting_down
    :idle => :too_slow
    :too_long => :line_too_long
    :stopped(_) | :closed | :aborted => return
  }

  _ = Net.write(socket, "{json.encode(Notice.goodbye(Goodbye { reason }))}\n")
}
