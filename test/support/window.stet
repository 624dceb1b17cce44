// A window on a real socket.
import net
import server/listener

pub type Window { socket: net.Conn, connection: listener.Connection }

pub fn Window.new(port: net.Port) -> Window {
  socket = net.connect("127.0.0.1", port)
  connection = listener.wrap_outgoing(socket.id(), 60s)
  Window { socket, connection }
}

pub fn Window.send(edit self, call: Str) { @connection.send("{call}\n") }

// `send` holds a call back for as long as there are lines to read.
pub fn Window.send_now(edit self, call: Str) {
  @send(call)
  @connection.flush()
}

pub fn Window.receive(edit self) -> Text { @connection.read_line(8 << 20).utf8_lossy() }

pub fn Window.expect_line(edit self, part: Str) {
  line = @receive()
  if not line.contains(part) { panic("expected {part}, but got {line}") }
}

pub fn Window.expect_closed(edit self) {
  line = @receive() catch :closed { return }
  panic("expected the connection to end, but got {line}")
}

pub fn Window.expect_ok(edit self, call: Str) {
  @send(call)
  @expect_line(`"ok"`)
}

// Makes many calls, without waiting for each reply.
pub fn Window.expect_all_ok(edit self, count: Int, call: fn(Int) -> Text) {
  for first in 0..count by 500 {
    for index in first..min(first + 500, count) { @send(call(index)) }
    for _ in first..min(first + 500, count) { @expect_line(`"ok"`) }
  }
}

pub fn Window.skip_to(edit self, part: Str) {
  while not @receive().contains(part) {}
}
