// A container terminal's service, which reconciles each box's declared and verified mass, and keeps
// the stacks of a stow plan within their limits. NOTES.md lists the rules that must always hold.
import cores
import settings
import system
import server/auth
import server/config
import server/http
import server/mail
import server/members
import server/saved_state
import ./accounts
import ./addresses
import ./admins
import ./bars
import ./boxes
import ./mass { Tolerance }
import ./planners
import ./plans
import ./role
import ./sailings
import ./shipments
import ./stacks
import ./state { database, store_options }
import ./turns
import ./weighbridges
import ./weighings

// No route changes the tables until its turn has come. The library's own writes, for accounts and
// codes, are made another way, and aren't covered.
claim before saved_state.Database.write(_, _, _, _) inside http.run_route {
  turns.wait_for_turn returned _
}

// The start's change has no turn, since nothing is served yet.
claim before saved_state.Database.change(_, _, _) inside http.run_route, admins.install_from_env {
  turns.wait_for_turn returned _ or members.add_admin_from_env returned _
}

fn add_routes(edit router: http.Router<Text>) {
  accounts.add_routes(edit router)
  addresses.add_routes(edit router)
  bars.add_routes(edit router)
  boxes.add_routes(edit router)
  planners.add_routes(edit router)
  plans.add_routes(edit router)
  sailings.add_routes(edit router)
  shipments.add_routes(edit router)
  stacks.add_routes(edit router)
  weighbridges.add_routes(edit router)
  weighings.add_routes(edit router)
  router.health("/healthz", () => true)
}

fn sign_in(request: http.SignInRequest) -> auth.SignIn<Text> {
  members.identify_caller(request, database.members())
}

fn read_tolerance() -> Tolerance {
  Tolerance {
    floor_kg: settings.int("TOLERANCE_FLOOR_KG", 0, 1_000_000) else 500,
    basis_points: settings.int("TOLERANCE_BASIS_POINTS", 0, 10_000) else 200,
  }
}

pub fn main() {
  system.private_file_modes()  // so that this machine's other users can't read what it saves
  host = settings.host("HOST") else "127.0.0.1"
  port = settings.port("PORT") else 8080
  tolerance = read_tolerance()
  sender = addresses.read_sender()
  http_config = http.Config {
    max_body: 65_536,
    staff_role: role.admin,
    logged_params: ["id", "number", "name"],
  }

  // Check the settings first, since opening the data may upgrade it, and that can't be undone.
  http_config.validate(host)
  with mail.Transport = addresses.read_relay(),
      settings.Given = settings.give(tolerance),
      settings.Given = settings.give(sender),
      turns.Line = turns.Arrivals.new() {
    with saved_state.Store = database.open(store_options) {
      admins.install_from_env()
      cores.each(config.core_count(port), _ => {
        http.serve(
          host,
          port,
          http_config,
          sign_in,
          http.coded_errors,
          add_routes,
          store: database.upkeep(),
        )
      })
    }
  }
}
