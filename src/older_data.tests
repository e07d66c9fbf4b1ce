// Runs the server on rows that were saved before there were holds or sailings.
import server/members
import server/rules
import server/saved_state
import server/scenarios { anonymous, kill, run_command, start }
import server/store
import ./main
import ./state { store_options }
import ./terminal { admin, is_refusal, put_stack, settings, weigh, weighbridge }

data Booking { shipper_id: Text, declared_kg: Int }
data Plan { vessel: Text, is_accepted: Bool, revision: Int }
data Slot { number: Text, kg: Int }
data Stack { limit_kg: Int, slots: List<Slot> }

type State {
  bookings: store.Table<Text, Booking> = store.Table(),
  plans: store.Table<Text, Plan> = store.Table(),
  stacks: store.Table<(Text, Text), Stack> = store.Table(),
}

State is store.Tables

State is saved_state.Stored {
  keeps_members = true
  keeps_jobs = true
  fn rules(_before: State, _after: State, edit _tx: saved_state.Tx) {}
}

const database = saved_state.Database<State>.new()

// The plan "p" was accepted with the unweighed box A1 in two stacks, as it once could be.
fn save_older_rows() {
  with saved_state.Store = database.open(store_options) {
    database.change(rules.no_caller(), (state, tx) => {
      ann = members.add_account(edit tx, "ann@example.com", members.no_password(), database)
      state.bookings.insert("A1", Booking { shipper_id: ann.id, declared_kg: 10_000 })
      state.plans.insert("p", Plan { vessel: "Aurora", is_accepted: true, revision: 3 })
      for name in ["01", "02"] {
        slots: List<Slot> = [Slot { number: "A1", kg: 10_000 }]
        state.stacks.insert(("p", name), Stack { limit_kg: 20_000, slots })
      }
    })
  }
}

fn either_build() -> u8 {
  if Env.get("BUILD") != "older" { return main.main() }
  save_older_rows() catch _ { return 1 }
  0
}

test "an older plan counts a box that's stowed twice once, and sails only when that's mended"
    with scenarios {
  scenarios.run(either_build, autostart: false, settings: settings(), () => {
    expect run_command("BUILD=older").exit_code == 0
    start([])
    (boss, plan) = (admin(), "/plans/p")
    expect boss.get(plan).int_at("held_count") == 1 and not boss.get(plan).contains("sailed_at")
    expect boss.get("/plans").int_at("plans.0.held_count") == 1
    holds = boss.get("{plan}/holds")
    expect holds.int_at("holds.size") == 1 and holds.json_at("holds.0.stacks") == `["01","02"]`

    refused = boss.post("{plan}/sail", "")
    expect is_refusal(refused, 409, "stowed_twice")
    expect refused.text_at("message") == "box A1 is in more than one stack: 01, 02"
    expect boss.get(plan).json_at("is_accepted") == "true"

    _ = put_stack(boss, plan, "02", 20_000, [])
    expect boss.post("{plan}/accept", "").int_at("held_count") == 1
    _ = weigh(weighbridge(), "A1", 10_000)
    expect boss.get(plan).int_at("held_count") == 0 and boss.post("{plan}/sail", "").status() == 200
  })
}
