// What the scripts on long sailings share. Box X0 is declared and weighed at 20,000 kg, and is
// alone in plan Q, in stack 01, whose limit is 21,000 kg. Plan P has all the other boxes. Both are
// accepted.
import exec
import io
import json { Json }
import net
import settings
import web
import ./built { in_parallel }

const boxes_per_stack = 50
const bookings_per_shipper = 50_000

// A server with many drafts has a lot of data to close.
pub const time_to_stop = 30s

// `p` and `q` are the plans' ids.
pub data Harbor { box_count: Int, session: Text, key: Text, p: Text = "", q: Text = "" }

pub data FailingStack { name: Text, mass_kg: Int, limit_kg: Int }

pub data Plan is Json {
  id: Text,
  is_accepted: Bool,
  failing: List<FailingStack>,
  held_count: Int,
  sailed_at: Moment?,
}

pub fn Harbor.boss(self) -> web.Client { built.client_with(@session) }

pub fn Harbor.plan(self, id: Str) -> Plan { @boss().get_json<Plan>("/plans/{id}") }

fn number_of(i: Int) -> Text { "MSCU{i.zero_pad(7)}" }

fn Harbor.book_and_weigh(self, shipper: web.Client, number: Str, kg: Int) {
  box = json.object().put("number", number)
  _ = shipper.post("/boxes", :json(box.put("declared_kg", kg).finish()))
  _ = built.client_with(@key).post("/weighings", :json(box.put("verified_kg", kg).finish()))
}

fn Harbor.new_plan(self) -> Text { @boss().post_json<Plan>("/plans", `{"vessel":"Aurora"}`).id }

fn Harbor.stow(self, id: Str, name: Str, limit_kg: Int, boxes: List<Text>) {
  stack = json.object().put("limit_kg", limit_kg).put("boxes", boxes).finish()
  request = web.Request { method: "PUT", body: :json(stack) }
  _ = @boss().request("/plans/{id}/stacks/{name}", request)
}

// Makes a plan of every box but X0, and returns its id.
fn Harbor.large_plan(self) -> Text {
  (id, stack_count) = (@new_plan(), @box_count / boxes_per_stack)
  in_parallel(stack_count, i => {
    boxes = List.filled_by(boxes_per_stack, tier => number_of(tier * stack_count + i))
    @stow(id, "{i}", 500_000, boxes)
  })

  id
}

fn start_on_saved_data() -> exec.Child {
  built.start([exec.EnvVar { name: "DATA", value: "saved" }])
}

// Saves the data that each case starts from.
pub fn prepare(box_count: Int) -> Harbor {
  server = start_on_saved_data()
  session = built.session_from("/login", "boss")
  var harbor = Harbor { box_count, session, key: built.issue_key(built.client_with(session)) }
  shipper_count = box_count.ceil_div(bookings_per_shipper)
  shippers = List.filled_by(shipper_count, i => built.sign_up("shipper{i}"))
  in_parallel(box_count, i => {
    harbor.book_and_weigh(shippers[i / bookings_per_shipper], number_of(i), 10_000)
  })

  harbor.book_and_weigh(built.sign_up("ann"), "X0", 20_000)
  harbor.p = harbor.large_plan()
  harbor.q = harbor.new_plan()
  harbor.stow(harbor.q, "01", 21_000, ["X0"])
  for id in [harbor.p, harbor.q] { _ = harbor.boss().post("/plans/{id}/accept", :empty) }
  built.stop(server, time_to_stop)
  harbor
}

// Adds plans of all P's boxes to the saved data, each of which makes its sailing longer.
pub fn Harbor.add_drafts(self, count: Int) {
  server = start_on_saved_data()
  for _ in 0..count { _ = @large_plan() }
  built.stop(server, time_to_stop)
}

// Has the next server start from a copy of the saved data.
pub fn restore() {
  io.remove_tree("data") catch io.Error { reason: :missing, .. } {}
  io.make_folders("data")
  for name in io.list_names("saved") { io.copy_file("saved/{name}", "data/{name}") }
}

// Runs a case on a server of its own.
pub fn run_case<E>(title: Str, case: fn(exec.Child) fails E) {
  restore()
  server = built.start()
  began = Clock.monotonic()
  case(server)
  Console.print("{title}: {Clock.monotonic() - began}")
  built.stop(server, time_to_stop)
}

// ## Requests whose timing matters
// Each has a connection of its own, and is sent without waiting for the reply.

pub type Sent { connection: net.Conn, at: MonotonicTime }

// Sends a request's headers, and none of its body.
pub fn begin(token: Str?, route: Str, body_size: Int) -> Sent {
  port = settings.port("PORT") else panic("PORT isn't set")
  connection = net.connect("127.0.0.1", port)
  connection.add("{route} HTTP/1.1\r\nhost: 127.0.0.1:{port}\r\nconnection: close\r\n")
  if token is some(secret) { connection.add("authorization: Bearer {secret}\r\n") }
  connection.add("content-type: application/json\r\ncontent-length: {body_size}\r\n\r\n")
  Sent { connection, at: Clock.monotonic() }
}

pub fn Sent.finish(self, body: Str) { @connection.add(body) }

pub fn send(token: Str?, route: Str, body: Str = "") -> Sent {
  sent = begin(token, route, body.size)
  if not body.is_empty() { sent.finish(body) }
  sent
}

pub fn Harbor.sail(self, id: Str) -> Sent { send(@session, "POST /plans/{id}/sail") }

data Weighing is Json { number: Text = "X0", verified_kg: Int, weighed_at: Moment? }

pub fn weighing(kg: Int, time: Moment? = none) -> Text {
  json.encode(Weighing { verified_kg: kg, weighed_at: time })
}

pub fn Harbor.weigh(self, kg: Int, time: Moment? = none) -> Sent {
  send(@key, "POST /weighings", weighing(kg, time))
}

// Waits for the reply, and returns all its text.
pub fn Sent.reply(self) -> Text {
  var bytes = List<u8>()
  while @connection.next() is some(more) { bytes.append(more) }
  bytes.utf8_lossy()
}

pub fn Sent.expect_status(self, status: Int, code: Str = "") {
  reply = @reply()
  if not reply.starts_with("HTTP/1.1 {status} ") or not reply.contains(code) {
    Console.print("expected {status} {code}, but got {reply}")
    panic("the reply is wrong")
  }
}

// A faster machine may need more drafts, for a case to be what it says.
pub fn Sent.expect_slower_than(self, least: Duration) {
  if Clock.monotonic() - @at <= least { panic("the sailing was too quick, so add more drafts") }
}
