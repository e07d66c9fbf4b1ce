import server/scenarios { Reply, TestClient, set_disk_fault, wait }
import ./terminal {
  admin, answer, bar, book, confirmed, plan_with, planner, put_stack, server_time, sign_up, weigh,
  weighbridge, with_server,
}

test "while a sailing is being saved, reads go on and writes wait their turn" with scenarios {
  with_server(() => {
    (pat, bridge) = (planner("pat"), weighbridge())
    _ = book(sign_up("ann"), "A", 10_000)
    plans = List.filled_by(2, _ => plan_with(pat, 0, []))
    set_disk_fault(:slow(2s))
    began = server_time()
    statuses = tasks.all(
      () => tasks.map_index(2, i => pat.post("{plans[i]}/sail", "").status()),
      () => {
        wait(500ms)
        expect pat.get("/boxes/A").status() == 200 and server_time() - began < 1s
        weigh(bridge, "A", 10_000).status()
      },
    )

    expect statuses == ([200, 200], 201)
  })
}

test "a weighing waits for a sailing of 33 s, and is then judged as usual" with scenarios {
  with_server(() => {
    callers = Callers { pat: planner("pat"), bridge: weighbridge(), ann: confirmed("ann") }
    berth = callers.new_berth("X0", 20_000)
    expect callers.behind_sailings(1, 33s, patient => patient.make(:weigh_heavy, berth)) == 201
    expect callers.pat.get(berth.plan).int_at("failing.0.mass_kg") == 22_000
  })
}

test "only a weighing or a sailing outwaits the longest sailing, or several" with scenarios {
  set_time_limit(120s)
  (count, length) = each((1, 10m), (3, 25s))
  (change, status) = each(
    (Change.weigh_heavy, 201),
    (Change.sail, 200),
    (Change.raise_limit, 503),
    (Change.dispute, 503),
  )

  with_server(() => {
    callers = Callers { pat: planner("pat"), bridge: weighbridge(), ann: confirmed("ann") }
    berth = callers.new_berth("X0", 20_000)
    before = callers.outcome(berth)
    expect callers.behind_sailings(count, length, patient => patient.make(change, berth)) == status
    expect (callers.outcome(berth) == before) == (status == 503)

    // One that gave up has left the line.
    expect book(callers.ann, "LATER", 1).status() == 201
  })
}

// A box, alone in an accepted plan whose stack may have 21,000 kg.
data Berth { number: Text, plan: Text }

data Callers { pat: TestClient, bridge: TestClient, ann: TestClient }

fn Callers.new_berth(self, number: Str, kg: Int) -> Berth {
  _ = book(@ann, number, 20_000)
  _ = weigh(@bridge, number, kg)
  Berth { number, plan: plan_with(@pat, 21_000, [number]) }
}

// Takes a step 1 s after `count` sailings were asked for, each of which takes `length` to save.
fn Callers.behind_sailings(self, count: Int, length: Duration, step: fn(Callers) -> Int) -> Int {
  plans = List.filled_by(count, _ => plan_with(@pat, 0, []))
  (pat, bridge) = (@pat.with_timeout(1h), @bridge.with_timeout(1h))
  began = server_time()
  set_disk_fault(:slow(length))
  (status, _, _) = tasks.all(
    () => {
      wait(1s)
      step(Callers { pat, bridge, ann: @ann.with_timeout(1h) })
    },
    () => tasks.each_index(count, i => {
      wait(200ms * i)
      expect pat.post("{plans[i]}/sail", "").status() == 200
    }),
    () => {
      _ = tasks.sleep(length * count - 1s)
      set_disk_fault(:ok)
    },
  )

  expect server_time() - began >= length * count
  status
}

type Change =
  | weigh_close
  | weigh_heavy
  | accept_mass
  | dispute
  | raise_limit
  | remove_stack
  | accept_plan
  | sail
  | remove_plan

fn Callers.make(self, change: Change, berth: Berth) -> Int {
  Berth { number, plan } = berth
  reply = match change {
    :weigh_close => weigh(@bridge, number, 20_100)
    :weigh_heavy => weigh(@bridge, number, 22_000)
    :accept_mass => answer(@ann, "accept", number, 20_900)
    :dispute => answer(@ann, "dispute", number, 20_900)
    :raise_limit => put_stack(@pat, plan, "01", 25_000, [number])
    :remove_stack => @pat.delete("{plan}/stacks/01")
    :accept_plan => @pat.post("{plan}/accept", "")
    :sail => @pat.post("{plan}/sail", "")
    :remove_plan => @pat.delete(plan)
  }

  reply.status()
}

fn Callers.outcome(self, berth: Berth) -> (Text, List<Bool>) {
  plan = @pat.get(berth.plan)
  stack = @pat.get("{berth.plan}/stacks/01").body.replace(berth.number, "")
  (stack, ["sailed_at", `"is_accepted":true`, `"held_count":0`].map(text => plan.contains(text)))
}

// Every pair of changes has two berths. One gets them one by one, and the other while a sailing is
// being saved. The box starts out within tolerance, or held.
test "changes that wait 0.1 s apart do just what they would one by one" with scenarios {
  set_time_limit(120s)
  start_kg = each(20_000, 20_900)
  with_server(() => {
    callers = Callers { pat: planner("pat"), bridge: weighbridge(), ann: confirmed("ann") }
    pairs = Change.all.flat_map(first => Change.all.map(second => [first, second]))
    calm = List.filled_by(pairs.size, i => callers.new_berth("CALM{i}", start_kg))
    busy = List.filled_by(pairs.size, i => callers.new_berth("BUSY{i}", start_kg))
    empty_plan = plan_with(callers.pat, 0, [])

    set_disk_fault(:slow(2s))
    (sailed, statuses) = tasks.all(
      () => callers.pat.post("{empty_plan}/sail", "").status(),
      () => {
        wait(500ms)
        set_disk_fault(:ok)
        tasks.map_index(pairs.size, i => tasks.map_index(2, place => {
          wait(100ms * place)
          callers.make(pairs[i][place], busy[i])
        }))
      },
    )

    expect sailed == 200
    for i, pair in pairs {
      one_by_one = pair.map(change => callers.make(change, calm[i]))
      expect (pair, statuses[i], callers.outcome(busy[i]))
        == (pair, one_by_one, callers.outcome(calm[i]))
    }
  })
}
