// Sails the largest plan on the built server, with too little memory and with enough. It takes
// about three minutes, so run it by hand, as README.md says.
import /test/cargo { most_stacks }
import /test/harbor { Harbor }
import /test/memory { sail_with_memory }

fn main() {
  harbor = Harbor.prepare(most_stacks)
  limits: List<Setting> = ["800M", "850M", "900M", "925M", "950M"]
  for limit in limits { _ = sail_with_memory(harbor, limit) }
  if not sail_with_memory(harbor, "1200M") { panic("it doesn't sail with enough memory") }
}
