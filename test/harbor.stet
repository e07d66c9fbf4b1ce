// What the scripts on long sailings share. Box X0 is declared and weighed at 20,000 kg, and is
// alone in plan Q, in stack 01, whose limit is 21,000 kg. Plan P has all the other boxes. Both are
// accepted.
import exec
import io
import web
import ./api { Plan }
import ./built
import ./cargo { Cargo }
import ./wire { Sent }

// A server with many drafts has a lot of data to close.
pub const time_to_stop = 30s

// `cargo` is P's boxes, and `p` and `q` are the plans' ids.
pub data Harbor { cargo: Cargo, session: Text, key: Text, p: Text, q: Text }

pub fn Harbor.boss(self) -> web.Client { built.client_with(@session) }

pub fn Harbor.plan(self, id: Str) -> Plan { api.get_plan(@boss(), id) }

fn start_on_saved_data() -> exec.Child {
  built.start([exec.EnvVar { name: "DATA", value: "saved" }])
}

// Saves the data that each case starts from, with this many full stacks in P.
pub fn Harbor.prepare(stack_count: Int) -> Harbor {
  server = start_on_saved_data()
  session = built.session_from("/login", "boss")
  boss = built.client_with(session)
  key = built.issue_key(boss)
  bridge = built.client_with(key)

  cargo = Cargo { stack_count, layout: :far_apart }
  cargo.book_by_new_shippers("shipper", bridge)
  api.book(built.sign_up("ann"), "X0", 20_000)
  api.weigh(bridge, "X0", 20_000)

  (p, q) = (cargo.stow(boss), api.new_plan(boss, "Aurora"))
  api.put_stack(boss, q, "01", 21_000, ["X0"])
  for id in [p, q] { api.accept(boss, id) }
  built.stop(server, time_to_stop)
  Harbor { cargo, session, key, p, q }
}

// Adds plans of all P's boxes to the saved data, each of which makes its sailing longer.
pub fn Harbor.add_drafts(self, count: Int) {
  server = start_on_saved_data()
  for _ in 0..count { _ = @cargo.stow(@boss()) }
  built.stop(server, time_to_stop)
}

// Has the next server start from a copy of the saved data.
pub fn restore_data() {
  io.remove_tree("data") catch io.Error { reason: :missing, .. } {}
  io.make_folders("data")
  for name in io.list_names("saved") { io.copy_file("saved/{name}", "data/{name}") }
}

// Runs a case on a server of its own.
pub fn run_case<E>(title: Str, case: fn(exec.Child) fails E) {
  restore_data()
  server = built.start()
  began = Clock.monotonic()
  case(server)
  Console.print("{title}: {Clock.monotonic() - began}")
  built.stop(server, time_to_stop)
}

pub fn Harbor.sail(self, id: Str) -> Sent { wire.send(@session, "POST /plans/{id}/sail") }

// Weighs X0.
pub fn Harbor.weigh(self, kg: Int, time: Moment? = none) -> Sent {
  wire.send(@key, "POST /weighings", api.weighing("X0", kg, time))
}
