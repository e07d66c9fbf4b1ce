// Requests whose timing matters. Each has a connection of its own, and is sent without waiting for
// the reply.
import net
import settings

pub type Sent { connection: net.Conn, at: MonotonicTime }

// Sends a request's headers, and none of its body.
pub fn begin(token: Str?, route: Str, body_size: Int) -> Sent {
  port = settings.port("PORT") else panic("PORT isn't set")
  connection = net.connect("127.0.0.1", port)
  connection.add("{route} HTTP/1.1\r\nhost: 127.0.0.1:{port}\r\nconnection: close\r\n")
  if token is some(secret) { connection.add("authorization: Bearer {secret}\r\n") }
  connection.add("content-type: application/json\r\ncontent-length: {body_size}\r\n\r\n")
  Sent { connection, at: Clock.monotonic() }
}

pub fn Sent.finish(self, body: Str) { @connection.add(body) }

pub fn send(token: Str?, route: Str, body: Str = "") -> Sent {
  sent = begin(token, route, body.size)
  if not body.is_empty() { sent.finish(body) }
  sent
}

// Waits for the reply, and returns all its text.
pub fn Sent.reply(self) -> Text {
  var bytes = List<u8>()
  while @connection.next() is some(more) { bytes.append(more) }
  bytes.utf8_lossy()
}

pub fn Sent.expect_status(self, status: Int, code: Str = "") {
  reply = @reply()
  if not reply.starts_with("HTTP/1.1 {status} ") or not reply.contains(code) {
    Console.print("expected {status} {code}, but got {reply}")
    panic("the reply is wrong")
  }
}

pub fn Sent.elapsed(self) -> Duration { Clock.monotonic() - @at }
