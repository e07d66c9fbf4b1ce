// Who the admin is, which the operator says at each start.
import settings
import server/members
import server/rules
import ./role
import ./state { database }

// Adds the admin whom ADMIN_EMAIL names, if that address has no account yet. If it's then an
// admin's, every other admin becomes a shipper. That doesn't depend on who was just added, so the
// next start finishes what a crash cut short.
pub fn install_from_env() {
  members.add_admin_from_env("ADMIN_EMAIL", "ADMIN_PASSWORD", database, role: role.admin)

  address = settings.text("ADMIN_EMAIL") else return
  everyone = database.members()
  named = everyone.any_by_name(address) else return
  if named.role != role.admin { return }

  others =
    everyone.list().items.filter(member => member.role == role.admin and member.id != named.id)
  if others.is_empty() { return }

  database.change(rules.no_caller(), (_, tx) => {
    tx.allow_when_full()
    for former in others {
      members.set_role(edit tx, former.id, role.shipper, members.allowed_by_app(), database)
      members.end_sessions(edit tx, former.id, members.allowed_by_app(), database)
    }
  })
}
