// What the scripts on long sailings share. Box X0 is declared and weighed at 20,000 kg, and is
// alone in plan Q, in stack 01, whose limit is 21,000 kg. Plan P has all the other boxes. Both are
// accepted.
import exec
import io
import net
import settings
import web
import ./api { Plan }
import ./built
import ./cargo { Cargo }

// A server with many drafts has a lot of data to close.
pub const time_to_stop = 30s

// `cargo` is P's boxes, and `p` and `q` are the plans' ids.
pub data Harbor { cargo: Cargo, session: Text, key: Text, p: Text, q: Text }

pub fn Harbor.boss(self) -> web.Client { built.client_with(@session) }

pub fn Harbor.plan(self, id: Str) -> Plan { api.get_plan(@boss(), id) }

fn start_on_saved_data() -> exec.Child {
  built.start([exec.EnvVar { name: "DATA", value: "saved" }])
}

// Saves the data that each case starts from, with this many full stacks in P.
pub fn prepare(stack_count: Int) -> Harbor {
  server = start_on_saved_data()
  session = built.session_from("/login", "boss")
  boss = built.client_with(session)
  key = built.issue_key(boss)
  bridge = built.client_with(key)

  cargo = Cargo { stack_count, layout: :far_apart }
  cargo.book_by_new_shippers("shipper", bridge)
  api.book(built.sign_up("ann"), "X0", 20_000)
  api.weigh(bridge, "X0", 20_000)

  (p, q) = (cargo.stow(boss), api.new_plan(boss, "Aurora"))
  api.put_stack(boss, q, "01", 21_000, ["X0"])
  for id in [p, q] { api.accept(boss, id) }
  built.stop(server, time_to_stop)
  Harbor { cargo, session, key, p, q }
}

// Adds plans of all P's boxes to the saved data, each of which makes its sailing longer.
pub fn Harbor.add_drafts(self, count: Int) {
  server = start_on_saved_data()
  for _ in 0..count { _ = @cargo.stow(@boss()) }
  built.stop(server, time_to_stop)
}

// Has the next server start from a copy of the saved data.
pub fn restore() {
  io.remove_tree("data") catch io.Error { reason: :missing, .. } {}
  io.make_folders("data")
  for name in io.list_names("saved") { io.copy_file("saved/{name}", "data/{name}") }
}

// Runs a case on a server of its own.
pub fn run_case<E>(title: Str, case: fn(exec.Child) fails E) {
  restore()
  server = built.start()
  began = Clock.monotonic()
  case(server)
  Console.print("{title}: {Clock.monotonic() - began}")
  built.stop(server, time_to_stop)
}

// ## Requests whose timing matters
// Each has a connection of its own, and is sent without waiting for the reply.

pub type Sent { connection: net.Conn, at: MonotonicTime }

// Sends a request's headers, and none of its body.
pub fn begin(token: Str?, route: Str, body_size: Int) -> Sent {
  port = settings.port("PORT") else panic("PORT isn't set")
  connection = net.connect("127.0.0.1", port)
  connection.add("{route} HTTP/1.1\r\nhost: 127.0.0.1:{port}\r\nconnection: close\r\n")
  if token is some(secret) { connection.add("authorization: Bearer {secret}\r\n") }
  connection.add("content-type: application/json\r\ncontent-length: {body_size}\r\n\r\n")
  Sent { connection, at: Clock.monotonic() }
}

pub fn Sent.finish(self, body: Str) { @connection.add(body) }

pub fn send(token: Str?, route: Str, body: Str = "") -> Sent {
  sent = begin(token, route, body.size)
  if not body.is_empty() { sent.finish(body) }
  sent
}

pub fn Harbor.sail(self, id: Str) -> Sent { send(@session, "POST /plans/{id}/sail") }

pub fn Harbor.weigh(self, kg: Int, time: Moment? = none) -> Sent {
  send(@key, "POST /weighings", api.weighing("X0", kg, time))
}

// Waits for the reply, and returns all its text.
pub fn Sent.reply(self) -> Text {
  var bytes = List<u8>()
  while @connection.next() is some(more) { bytes.append(more) }
  bytes.utf8_lossy()
}

pub fn Sent.expect_status(self, status: Int, code: Str = "") {
  reply = @reply()
  if not reply.starts_with("HTTP/1.1 {status} ") or not reply.contains(code) {
    Console.print("expected {status} {code}, but got {reply}")
    panic("the reply is wrong")
  }
}

// A faster machine may need more drafts, for a case to be what it says.
pub fn Sent.expect_slower_than(self, least: Duration) {
  if Clock.monotonic() - @at <= least { panic("the sailing was too quick, so add more drafts") }
}
