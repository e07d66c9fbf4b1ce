// Sails the largest plan on the built server, with too little memory and with enough. It takes
// about three minutes, so run it by hand, as README.md says.
import /test/cargo { most_stacks }
import /test/harbor
import /test/memory { sail_with_memory }

fn main() {
  quay = harbor.prepare(most_stacks)
  limits: List<Setting> = ["800M", "850M", "900M", "925M", "950M"]
  for limit in limits { _ = sail_with_memory(quay, limit) }
  if not sail_with_memory(quay, "1200M") { panic("it doesn't sail with enough memory") }
}
