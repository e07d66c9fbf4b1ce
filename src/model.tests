// Compares the whole server with a plain model, which is written from SPEC.md and NOTES.md and
// calls none of the server's code. The masses, tolerances and limits are few, and lie on each side
// of the boundaries.
import format { Flat }
import json { Json }
import server/scenarios { OpenStream, TestClient, anonymous, kill, start }
import ./terminal {
  address_of, admin, answer, bar, log_in, login_of, book, confirmed, new_plan, planner, put_stack,
  server_time, weigh, weigh_at, weighbridge, with_server,
}

// Pat is a planner, and may book boxes too.
type Person = ann | bo | pat

table Crate | number: Str {
  a         | "A"
  b         | "B"
}

table Load | kg: Int {
  light    | 10_000
  heavy    | 30_049
}

table Gap    | kg: Int {
  far_under  | -601
  under      | -500
  exact      | 0
  past_floor | 501
  at_share   | 600
  past_share | 601
}

// When a weighing says that it was made, counted from the start of the scene, which lasts for
// seconds. One that's `untimed` doesn't say.
table Timing | minutes: Int {
  untimed    | 0
  earlier    | -20
  later      | -10
  ahead      | 4
  far_ahead  | 60
}

// 167 basis points of a heavy load are 501.8 kg.
table Setting | floor_kg: Int | basis_points: Int {
  usual       | 500           | 200
  floor_only  | 600           | 0
  share_only  | 0             | 167
}

table Limit | kg: Int {
  for_light | 10_000
  for_heavy | 30_649
  for_both  | 40_049
}

type Ship = aurora | borealis
type Row = aft | fore

// A `stale` answer names a mass that isn't the latest.
type Verdict = accept | dispute | stale

type Step =
  | book(Person, Crate, Load)
  | remove(Person, Crate)
  | weigh(Crate, Gap, Timing)
  | answer(Person, Crate, Verdict)
  | stow(Ship, Row, Limit, has_a: Bool, has_b: Bool)
  | unstow(Ship, Row)
  | accept(Ship)
  | sail(Ship)
  | replace_plan(Ship)
  | restart(Setting)
  | bar(Person)
  | lift(Person)

// ## The model

data Booked {
  shipper: Person,
  declared_kg: Int,
  verified_kg: Int? = none,
  timing: Timing? = none,
  allowed_kg: Int = 0,
  answer: Text? = none,
}

fn Booked.kg(self) -> Int { @verified_kg else @declared_kg }

fn Booked.status(self) -> Text {
  kg = @verified_kg else return "awaiting_weighing"
  if (kg - @declared_kg).abs() <= @allowed_kg { return "within_tolerance" }
  @answer else "out_of_tolerance"
}

data Shipped { crate: Crate, booked: Booked, ship: Ship, row: Text }

// A plan that has sailed is kept as it was shown, and has nothing in `stacks`.
type Model {
  setting: Setting = :usual,
  boxes: Map<Crate, Booked> = Map(),
  stacks: Map<(Ship, Row), (Int, List<Crate>)> = Map(),
  accepted: Set<Ship> = Set(),
  barred: Set<Person> = Set(),
  sailed: Map<Ship, List<ShownStack>> = Map(),
  records: List<Shipped> = [],
}

// Takes the step, and returns the status that the server should reply with.
fn Model.take_step(edit self, step: Step) -> Int {
  if step is :book(caller, _, _) | :remove(caller, _) | :answer(caller, _, _)
      and @barred.has(caller) {
    return 401
  }

  if step is :stow(ship, _, _, _, _)
        | :unstow(ship, _)
        | :accept(ship)
        | :sail(ship)
        | :replace_plan(ship)
      and @sailed.has(ship) {
    return 409
  }

  match step {
    :book(shipper, crate, load) => {
      if @boxes.has(crate) { return 409 }
      @boxes[crate] = Booked { shipper, declared_kg: load.kg }
      201
    }
    :remove(person, crate) => {
      booked = @boxes.get(crate) else return 404
      if person != :pat and person != booked.shipper { return 404 }
      if person != :pat and booked.verified_kg is not none { return 403 }
      if @stacks.any((_, stack) => stack.1.has(crate)) { return 409 }
      _ = @boxes.swap_remove(crate)
      204
    }
    :weigh(crate, gap, timing) => {
      if timing.minutes > 5 { return 400 }
      var booked = @boxes.get(crate) else return 404
      if timing is not :untimed and booked.timing is some(last) and timing.minutes < last.minutes {
        return 409
      }

      if timing.minutes < 0 and @records.any(record => record.crate == crate) { return 409 }

      booked.timing = timing
      kg = booked.declared_kg + gap.kg
      if booked.verified_kg != some(kg) { booked.answer = none }
      booked.verified_kg = kg
      booked.allowed_kg =
        max(@setting.floor_kg, booked.declared_kg * @setting.basis_points / 10_000)
      @boxes[crate] = booked
      for ship in Ship.all {
        if not @plan(ship).failing.is_empty() { _ = @accepted.swap_remove(ship) }
      }

      201
    }
    :answer(person, crate, verdict) => {
      edit booked = @boxes.get(crate) else return 404
      if person != booked.shipper { return 404 }
      if verdict is :stale or booked.status() is not "out_of_tolerance" | "disputed" { return 409 }
      booked.answer = if verdict is :accept { "accepted" } else { "disputed" }
      200
    }
    :stow(ship, row, limit, has_a, has_b) => {
      crates = chosen(has_a, has_b)
      if not crates.all(crate => @boxes.has(crate)) { return 409 }
      @stacks[(ship, row)] = (limit.kg, crates)
      _ = @accepted.swap_remove(ship)
      200
    }
    :unstow(ship, row) => {
      if @stacks.swap_remove((ship, row)) is none { return 404 }
      _ = @accepted.swap_remove(ship)
      204
    }
    :accept(ship) => {
      if not @plan(ship).failing.is_empty() { return 409 }
      for crate in Crate.all {
        if @stacks.count((key, stack) => key.0 == ship and stack.1.has(crate)) > 1 { return 409 }
      }

      @accepted.add(ship)
      200
    }
    :sail(ship) => {
      if not @accepted.has(ship) or not @held(ship).is_empty() { return 409 }
      @sail(ship)
      200
    }
    :replace_plan(ship) => {
      @stacks.retain((key, _) => key.0 != ship)
      _ = @accepted.swap_remove(ship)
      204
    }
    :restart(setting) => {
      @setting = setting
      200
    }
    :bar(person) => {
      if person is :pat { return 409 }
      @barred.add(person)
      for crate in Crate.all {
        booked = @boxes.get(crate) else continue
        is_stowed = @stacks.any((_, stack) => stack.1.has(crate))
        if booked.shipper == person and booked.verified_kg is none and not is_stowed {
          _ = @boxes.swap_remove(crate)
        }
      }

      200
    }
    :lift(person) => {
      if not @barred.has(person) { return 404 }
      _ = @barred.swap_remove(person)
      204
    }
  }
}

fn Model.sail(edit self, ship: Ship) {
  aboard = Crate.all.filter(crate => not @places(ship, crate).is_empty())
  records = aboard.map(crate => {
    Shipped { crate, booked: @boxes[crate], ship, row: @places(ship, crate)[0] }
  })

  @records = records + @records
  shown = @stacks_of(ship)
  @sailed[ship] = shown
  @stacks.retain((key, _) => key.0 != ship)
  @boxes.retain((crate, _) => not aboard.has(crate))
  for key in @stacks.keys() {
    (limit_kg, crates) = copy @stacks[key]
    if crates.any(crate => aboard.has(crate)) { _ = @accepted.swap_remove(key.0) }
    @stacks[key] = (limit_kg, crates.filter(crate => not aboard.has(crate)))
  }
}

fn chosen(has_a: Bool, has_b: Bool) -> List<Crate> {
  Crate.all.filter(crate => if crate is :a { has_a } else { has_b })
}

// ## What the server should show

data ShownShipper { address: Text }
data ShownWeighing { verified_kg: Int, allowed_gap_kg: Int }

data ShownBox {
  number: Text,
  shipper: ShownShipper,
  status: Text,
  declared_kg: Int,
  weighing: ShownWeighing?,
}

data ShownRecord { box: Flat<ShownBox>, vessel: Text, stack: Text? }
data ShownSlot { number: Text, kg: Int, status: Text }

data ShownStack {
  name: Text,
  mass_kg: Int,
  limit_kg: Int,
  is_failing: Bool,
  boxes: List<ShownSlot>,
}

data ShownFailure { name: Text, mass_kg: Int, limit_kg: Int }
data ShownHold { number: Text, status: Text, shipper: ShownShipper, stacks: List<Text> }
data ShownSummary { vessel: Text, is_accepted: Bool, failing_count: Int, held_count: Int }

data BoxesPage is Json { boxes: List<ShownBox> }
data RecordsPage is Json { shipments: List<ShownRecord> }
data StacksPage is Json { stacks: List<ShownStack> }
data PlanPage is Json { is_accepted: Bool, failing: List<ShownFailure>, held_count: Int }
data HoldsPage is Json { holds: List<ShownHold> }
data PlansPage is Json { plans: List<ShownSummary> }

fn Booked.shown(self, crate: Crate) -> ShownBox {
  ShownBox {
    number: crate.number,
    shipper: ShownShipper { address: address_of(@shipper.name) },
    status: @status(),
    declared_kg: @declared_kg,
    weighing: @verified_kg.map(kg => ShownWeighing {
      verified_kg: kg,
      allowed_gap_kg: @allowed_kg,
    }),
  }
}

fn Model.boxes_for(self, person: Person) -> List<ShownBox> {
  Crate.all.filter_map(crate => {
    booked = try @boxes.get(crate)
    if person != :pat and person != booked.shipper { return none }
    booked.shown(crate)
  })
}

fn Model.records_for(self, person: Person) -> List<ShownRecord> {
  @records.filter(record => person == :pat or person == record.booked.shipper).map(record => {
    ShownRecord {
      box: Flat(record.booked.shown(record.crate)),
      vessel: record.ship.name,
      stack: if person is :pat { record.row } else { none },
    }
  })
}

fn Model.stacks_of(self, ship: Ship) -> List<ShownStack> {
  if @sailed.get(ship) is some(as_sailed) { return as_sailed }

  Row.all.filter_map(row => {
    (limit_kg, crates) = try @stacks.get((ship, row))
    boxes = crates.map(crate => {
      ShownSlot { number: crate.number, kg: @boxes[crate].kg(), status: @boxes[crate].status() }
    })

    mass_kg = boxes.sum(slot => slot.kg)
    ShownStack { name: row.name, mass_kg, limit_kg, is_failing: mass_kg > limit_kg, boxes }
  })
}

fn Model.plan(self, ship: Ship) -> PlanPage {
  failing = @stacks_of(ship).filter(stack => stack.is_failing).map(stack => {
    ShownFailure { name: stack.name, mass_kg: stack.mass_kg, limit_kg: stack.limit_kg }
  })

  PlanPage { is_accepted: @accepted.has(ship), failing, held_count: @held(ship).size }
}

// The names of the plan's stacks that have the box.
fn Model.places(self, ship: Ship, crate: Crate) -> List<Text> {
  Row.all
    .filter(row => @stacks.get((ship, row)) is some(stack) and stack.1.has(crate))
    .map(row => "{row.name}")
}

fn Model.held(self, ship: Ship) -> List<Crate> {
  Crate.all.filter(crate => {
    not @places(ship, crate).is_empty()
      and @boxes[crate].status() is "awaiting_weighing" | "out_of_tolerance" | "disputed"
  })
}

fn Model.holds_of(self, ship: Ship) -> List<ShownHold> {
  @held(ship).map(crate => ShownHold {
    number: crate.number,
    status: @boxes[crate].status(),
    shipper: ShownShipper { address: address_of(@boxes[crate].shipper.name) },
    stacks: @places(ship, crate),
  })
}

// ## The server

// `people` and `ids` have a client and an account's id for each Person. `plans` and `watchers` have
// a path and a stream for each Ship.
type Clients {
  people: List<TestClient>,
  ids: List<Text>,
  boss: TestClient,
  bridge: TestClient,
  plans: List<Text>,
  began: Moment,
  watchers: List<OpenStream> = [],
}

fn Clients.watch(edit self) {
  pat = @people[Int(Person.pat)]
  @watchers = @plans.map(plan => pat.stream("{plan}/live"))
}

// Takes the step, and returns the reply's status. `model` only supplies the masses to send.
fn Clients.take_step(edit self, step: Step, model: Model) -> Int {
  pat = copy @people[Int(Person.pat)]
  reply = match step {
    :book(shipper, crate, load) => book(@people[Int(shipper)], crate.number, load.kg)
    :remove(person, crate) => @people[Int(person)].delete("/boxes/{crate.number}")
    :weigh(crate, gap, timing) => {
      kg = (model.boxes.get(crate)?.declared_kg else 1_000) + gap.kg
      if timing is :untimed {
        weigh(@bridge, crate.number, kg)
      } else {
        weigh_at(@bridge, crate.number, kg, "{@began + 1m * timing.minutes}")
      }
    }
    :answer(person, crate, verdict) => {
      kg = model.boxes.get(crate)?.kg() else 1_000
      (verb, named_kg) = if verdict is :stale { ("accept", kg + 1) } else { (verdict.name, kg) }
      answer(@people[Int(person)], verb, crate.number, named_kg)
    }
    :stow(ship, row, limit, has_a, has_b) => {
      numbers = chosen(has_a, has_b).map(crate => "{crate.number}")
      put_stack(pat, @plans[Int(ship)], row.name, limit.kg, numbers)
    }
    :unstow(ship, row) => pat.delete("{@plans[Int(ship)]}/stacks/{row.name}")
    :accept(ship) => pat.post("{@plans[Int(ship)]}/accept", "")
    :sail(ship) => pat.post("{@plans[Int(ship)]}/sail", "")
    :replace_plan(ship) => {
      deleted = pat.delete(@plans[Int(ship)])
      if deleted.status() != 204 { return Int(deleted.status()) }
      @plans[Int(ship)] = new_plan(pat, ship.name)
      @watchers[Int(ship)] = pat.stream("{@plans[Int(ship)]}/live")
      deleted
    }
    :restart(setting) => {
      kill()
      start([
        "TOLERANCE_FLOOR_KG={setting.floor_kg}",
        "TOLERANCE_BASIS_POINTS={setting.basis_points}",
      ])
      @watch()
      pat.get("/healthz")
    }
    :bar(person) => bar(@boss, person.name)
    :lift(person) => {
      lifted = @boss.delete("/barred/{@ids[Int(person)]}")
      if lifted.status() == 204 { @people[Int(person)] = log_in(person.name) }
      lifted
    }
  }

  Int(reply.status())
}

fn Clients.expect_to_show(self, model: Model) {
  for person in Person.all {
    (client, boxes) = (@people[Int(person)], model.boxes_for(person))
    if model.barred.has(person) {
      expect client.get("/boxes").status() == 401
      continue
    }

    expect json.decode<BoxesPage>(client.get("/boxes").body).boxes == boxes
    expect json.decode<BoxesPage>(client.get("/boxes?status=out_of_tolerance").body).boxes
      == boxes.filter(shown => shown.status == "out_of_tolerance")
    expect json.decode<RecordsPage>(client.get("/shipments").body).shipments
      == model.records_for(person)
  }

  pat = @people[Int(Person.pat)]
  summaries = json.decode<PlansPage>(pat.get("/plans").body).plans
  expect summaries.size == Ship.all.size
  for ship in Ship.all {
    (path, plan) = (@plans[Int(ship)], model.plan(ship))
    expect json.decode<PlanPage>(pat.get(path).body) == plan
    expect json.decode<StacksPage>(pat.get("{path}/stacks").body).stacks == model.stacks_of(ship)
    expect json.decode<HoldsPage>(pat.get("{path}/holds").body).holds == model.holds_of(ship)
    expect summaries.has(ShownSummary {
      vessel: ship.name,
      is_accepted: plan.is_accepted,
      failing_count: plan.failing.size,
      held_count: plan.held_count,
    })
  }
}

// Each Ship sails at most once, so its plan's records are its vessel's.
fn Clients.expect_to_find(self, model: Model) {
  for person in Person.all.filter(person => not model.barred.has(person)) {
    (client, records) = (@people[Int(person)], model.records_for(person))
    for ship in Ship.all {
      aboard = records.filter(record => record.vessel == ship.name)
      expect found(client, "vessel={ship.name}") == some(aboard)
      expect found(client, "plan_id={@plans[Int(ship)].trim_prefix("/plans/")}")
        == if person is :pat { some(aboard) } else { none }
    }

    for row in Row.all {
      stowed = records.filter(record => record.stack == some(row.name))
      expect found(client, "stack={row.name}") == if person is :pat { some(stowed) } else { none }
    }
  }
}

// Returns none if the caller isn't allowed the query.
fn found(client: TestClient, query: Str) -> List<ShownRecord>? {
  reply = client.get("/shipments?{query}")
  if reply.status() == 403 { return none }
  json.decode<RecordsPage>(reply.body).shipments
}

fn expect_agreement(steps: [Step]) {
  with_server(() => {
    (ann, bo, pat) = (confirmed("ann"), confirmed("bo"), planner("pat"))
    plans = Ship.all.map(ship => new_plan(pat, ship.name))
    var clients = Clients {
      people: [ann, bo, pat],
      ids: Person.all.map(
        person => anonymous().post("/login", login_of(person.name)).text_at("id")
      ),
      boss: admin(),
      bridge: weighbridge(),
      plans,
      began: server_time(),
    }

    var model = Model {}
    clients.watch()
    for live in clients.watchers { _ = live.next(100ms) }

    for step in steps {
      before = copy model
      status = model.take_step(step)
      expect clients.take_step(step, before) == status
      for ship in Ship.all {
        events = clients.watchers[Int(ship)].read_for(100ms)
        if model.plan(ship) != before.plan(ship) { expect not events.is_empty() }
        if before.sailed.has(ship) and step is not :restart(_) { expect events.is_empty() }
        if step is :sail(_) {
          has_changed = model.sailed.has(ship) != before.sailed.has(ship)
            or model.stacks_of(ship) != before.stacks_of(ship)
          expect events.is_empty() != has_changed
        }

        if step is :answer(_, crate, _) and status == 200 {
          expect events.is_empty() == model.places(ship, crate).is_empty()
        }
      }

      clients.expect_to_show(model)
    }

    // Records never change, so once is enough.
    clients.expect_to_find(model)
  })
}

// ## The tests

// Random steps seldom get far from an empty terminal, so they follow one of these.
type Opening = booked | stowed | answered | settled | sailed

fn Opening.steps(self) -> List<Step> {
  match self {
    :booked => [:book(:ann, :a, :light), :book(:bo, :b, :heavy)]
    :stowed => Opening.booked.steps() + [
      Step.stow(:aurora, :aft, :for_both, true, true),
      :stow(:borealis, :aft, :for_heavy, false, true),
      :accept(:aurora),
      :accept(:borealis),
    ]
    :answered => Opening.booked.steps() + [
      Step.weigh(:a, :past_floor, :untimed),
      :weigh(:b, :past_share, :untimed),
      :answer(:ann, :a, :dispute),
    ]
    :settled => Opening.stowed.steps() + [
      Step.weigh(:a, :under, :later),
      :weigh(:b, :far_under, :untimed),
      :answer(:bo, :b, :accept),
    ]
    :sailed => Opening.settled.steps() + [Step.sail(:borealis), :book(:ann, :b, :light)]
  }
}

test "the server agrees with a plain model" (opening: Opening, steps: List<Step>) with scenarios {
  set_time_limit(5m)
  expect_agreement(opening.steps() + steps)
}

test "a number that's booked again keeps nothing of its last booking" with scenarios {
  expect_agreement(
    Opening.answered.steps() + [
      Step.stow(:aurora, :aft, :for_light, true, false),
      :stow(:borealis, :fore, :for_both, true, true),
      :remove(:pat, :a),
      :unstow(:aurora, :aft),
      :remove(:pat, :a),
      :replace_plan(:borealis),
      :remove(:ann, :a),
      :remove(:pat, :a),
      :weigh(:a, :exact, :untimed),
      :book(:bo, :a, :light),
      :stow(:aurora, :aft, :for_light, true, false),
      :accept(:aurora),
      :weigh(:a, :past_floor, :untimed),
      :answer(:ann, :a, :accept),
      :answer(:bo, :a, :accept),
    ]
  )
}

test "an answer outlasts a change of tolerance, and a change back" with scenarios {
  expect_agreement(
    Opening.answered.steps() + [
      Step.answer(:bo, :b, :accept),
      :restart(:floor_only),
      :weigh(:a, :past_floor, :untimed),
      :answer(:ann, :a, :accept),
      :restart(:share_only),
      :weigh(:a, :past_floor, :untimed),
      :weigh(:b, :past_share, :untimed),
      :weigh(:b, :past_floor, :untimed),
    ]
  )
}

test "each pair of times is put in order" with scenarios {
  (first, second) = (each(Timing.all), each(Timing.all))
  expect_agreement(
    Opening.stowed.steps() + [
      Step.weigh(:a, :past_floor, first),
      :answer(:ann, :a, :dispute),
      :weigh(:a, :exact, second),
      :accept(:aurora),
    ]
  )
}

test "each way of filling two stacks is accepted or refused" with scenarios {
  stow_in =
    Row.all.map(row => Step.stow(:aurora, row, :for_both, each(false, true), each(false, true)))
  expect_agreement(Opening.stowed.steps() + stow_in + [Step.accept(:aurora)])
}

test "a bar is the same whatever has become of the boxes, and so is lifting it" with scenarios {
  (opening, person) = (each(Opening.all), each(Person.all))
  expect_agreement(
    opening.steps() + [
      Step.bar(person),
      :answer(person, :a, :accept),
      :remove(person, :b),
      :book(person, :a, :heavy),
      :unstow(:aurora, :aft),
      :bar(person),
      :weigh(:b, :past_share, :untimed),
      :lift(person),
      :book(person, :a, :heavy),
    ]
  )
}

test "the plans sail in either order, and a number comes back at any time" with scenarios {
  (first, second) = each((Ship.aurora, Ship.borealis), (Ship.borealis, Ship.aurora))
  timing = each(Timing.all)
  expect_agreement(
    Opening.settled.steps() + [
      Step.sail(first),
      :sail(second),
      :book(:ann, :b, :light),
      :stow(second, :fore, :for_light, false, true),
      :accept(second),
      :weigh(:b, :exact, timing),
      :sail(second),
      :replace_plan(first),
      :restart(:share_only),
    ]
  )
}
