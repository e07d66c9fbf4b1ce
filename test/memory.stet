// Sails a plan of 25,000 boxes on the built server, with more and more memory until it's enough.
// slow/memory.stet does the same with the largest plan.
import exec
import json { Json }
import ./built
import ./harbor { Harbor, restore_data, time_to_stop }

data Shipment {}
data Shipments is Json { shipments: List<Shipment> }

fn expect_sailed(harbor: Harbor, has_sailed: Bool) {
  plan = harbor.plan(harbor.p)
  records = harbor.boss().get_json<Shipments>("/shipments").shipments
  if not plan.is_accepted
      or (plan.sailed_at is not none) != has_sailed
      or records.is_empty() == has_sailed {
    panic("the plan isn't as the reply said")
  }
}

// Returns whether it sailed.
pub fn sail_with_memory(harbor: Harbor, limit: Setting) -> Bool {
  memory = [exec.EnvVar { name: "STET_MEMORY", value: limit }]
  restore_data()
  var server = built.start(memory)
  reply = harbor.sail(harbor.p).reply()
  status = reply.words().get(1) else ""
  Console.print("{limit}: {status}")
  if status is not "200" | "503" | "507" {
    Console.print(reply)
    panic("the reply is wrong")
  }

  has_sailed = status == "200"
  expect_sailed(harbor, has_sailed)
  harbor.weigh(20_100).expect_status(201)

  server = built.kill_and_restart(server, memory)
  expect_sailed(harbor, has_sailed)
  harbor.weigh(20_200).expect_status(201)
  built.stop(server, time_to_stop)
  has_sailed
}

// Each stage of a sailing is the one that runs out at some of these.
const limits: List<Setting> = [
  "64M", "72M", "80M", "88M", "92M", "96M", "100M", "104M", "108M", "112M", "116M", "120M", "128M",
  "136M", "160M", "200M",
]

fn main() {
  harbor = Harbor.prepare(stack_count: 500)
  enough = limits.find_where(limit => sail_with_memory(harbor, limit)) else panic("it never sails")
  if enough == 0 { panic("the memory was never short") }
}
