// Compares the whole server with a plain model, which is written from SPEC.md and NOTES.md and
// calls none of the server's code. The masses and limits are few, and lie on each side of the
// boundaries.
import server/scenarios { TestClient }
import ./terminal {
  answer, book, confirmed, new_plan, planner, put_stack, weigh, weighbridge, with_server,
}

table Crate | number: Str | declared_kg: Int {
  light     | "A"         | 10_000
  heavy     | "B"         | 30_049
}

table Gap    | kg: Int {
  far_under  | -601
  under      | -500
  exact      | 0
  past_floor | 501
  at_share   | 600
  past_share | 601
}

table Limit | kg: Int {
  for_light | 10_000
  for_heavy | 30_649
  for_both  | 40_049
}

type Row = aft | fore

type Step =
  | weigh(Crate, Gap)
  | answer(Crate, is_acceptance: Bool)
  | stow(Row, Limit, has_light: Bool, has_heavy: Bool)
  | unstow(Row)
  | accept

type Model {
  verified: Map<Crate, Int> = Map(),
  answers: Map<Crate, Text> = Map(),
  stacks: Map<Row, (Int, List<Crate>)> = Map(),
  is_accepted: Bool = false,
}

fn Model.status(self, crate: Crate) -> Text {
  kg = @verified.get(crate) else return "awaiting_weighing"
  allowed = max(500, crate.declared_kg * 2 / 100)
  if (kg - crate.declared_kg).abs() <= allowed { return "within_tolerance" }
  @answers.get(crate) else "out_of_tolerance"
}

// The failing stacks, as the server should list them.
fn Model.failing(self) -> List<Text> {
  Row.all.filter_map(row => {
    (limit, crates) = try @stacks.get(row)
    mass = crates.sum(crate => @verified.get(crate) else crate.declared_kg)
    if mass > limit {
      "\{\"name\":\"{row.name}\",\"mass_kg\":{mass},\"limit_kg\":{limit}}"
    } else {
      none
    }
  })
}

type Clients { ann: TestClient, pat: TestClient, bridge: TestClient, plan: Text }

// Takes the step on the server and in the model, and checks that they agree on whether it works.
fn Model.take_step(edit self, step: Step, clients: Clients) {
  Clients { ann, pat, bridge, plan } = clients
  match step {
    :weigh(crate, gap) => {
      kg = crate.declared_kg + gap.kg
      expect weigh(bridge, crate.number, kg).status() == 201
      if @verified.get(crate) != some(kg) { _ = @answers.swap_remove(crate) }
      @verified[crate] = kg
      if not @failing().is_empty() { @is_accepted = false }
    }
    :answer(crate, is_acceptance) => {
      (verb, status) = if is_acceptance { ("accept", "accepted") } else { ("dispute", "disputed") }
      is_open = @status(crate) is "out_of_tolerance" | "disputed"
      reply = answer(ann, verb, crate.number, @verified.get(crate) else crate.declared_kg)
      expect reply.status() == if is_open { 200 } else { 409 }
      if is_open { @answers[crate] = status }
    }
    :stow(row, limit, has_light, has_heavy) => {
      crates = Crate.all.filter(crate => if crate is :light { has_light } else { has_heavy })
      numbers = crates.map(crate => "{crate.number}")
      expect put_stack(pat, plan, row.name, limit.kg, numbers).status() == 200
      @stacks[row] = (limit.kg, crates)
      @is_accepted = false
    }
    :unstow(row) => {
      was_there = @stacks.swap_remove(row) is not none
      expect pat.delete("{plan}/stacks/{row.name}").status() == if was_there { 204 } else { 404 }
      if was_there { @is_accepted = false }
    }
    :accept => {
      @is_accepted = @failing().is_empty()
      expect pat.post("{plan}/accept", "").status() == if @is_accepted { 200 } else { 409 }
    }
  }
}

test "the server agrees with a plain model" (steps: List<Step>) with scenarios {
  set_time_limit(120s)
  with_server(() => {
    (ann, pat) = (confirmed("ann"), planner("pat"))
    clients = Clients { ann, pat, bridge: weighbridge(), plan: new_plan(pat, "Aurora") }
    for crate in Crate.all { _ = book(ann, crate.number, crate.declared_kg) }

    var model = Model {}
    for step in steps {
      model.take_step(step, clients)
      shown = pat.get(clients.plan)
      expect shown.json_at("failing") == "[{model.failing().join(",")}]"
      expect shown.json_at("is_accepted") == "{model.is_accepted}"
      for crate in Crate.all {
        expect terminal.status_of(ann, crate.number) == model.status(crate)
      }
    }
  })
}
