// A shelf for volunteers' copies of government datasets. NOTES.md lists the rules that must always
// hold, and README.md says how each of them is checked.

import cores
import settings
import system
import server/auth
import server/config
import server/http
import server/members
import server/saved_state
import server/slots
import ./accounts
import ./captures
import ./catalog
import ./change_list
import ./datasets
import ./files
import ./moderation
import ./quotas { Quotas }
import ./roles
import ./state { database }
import ./uploads

fn add_routes(edit router: http.Router<Text>) {
  accounts.add_routes(edit router)
  uploads.add_routes(edit router)
  captures.add_routes(edit router)
  catalog.add_routes(edit router)
  change_list.add_routes(edit router)
  datasets.add_routes(edit router)
  files.add_routes(edit router)
  moderation.add_routes(edit router)
  router.health("/healthz", () => true)
}

fn sign_in(request: http.SignInRequest) -> auth.SignIn<Text> {
  members.identify_caller(request, database.members())
}

fn main() { serve(Quotas {}) }

// HOSTS lists the names that the server answers to, and DATA is the folder for its data.
pub fn serve(per_volunteer: Quotas) {
  system.private_file_modes()  // so that this machine's other users can't read what it saves
  host = settings.host("HOST") else "127.0.0.1"
  port = settings.port("PORT") else 8080

  http_config = http.Config {
    max_body: 65_536,
    logged_params: ["id", "name"],  // The log shows these parts of a write's path.
  }

  // Check the settings first, since opening the data may upgrade it, and that can't be undone.
  http_config.validate(host)

  with saved_state.Store = database.open(saved_state.Options { files: quotas.file_options }),
      settings.Given = settings.give(per_volunteer),
      slots.Slots = slots.SlotTable.new() {
    members.add_admin_from_env("ADMIN_NAME", "ADMIN_PASSWORD", database, role: roles.admin)
    quotas.charge_earlier_files()

    // Up to four cores serve requests. They share what's provided above, and each has its own
    // copy of anything that's created inside this call.
    cores.each(config.core_count(port), _ => {
      http.serve(
        host,
        port,
        http_config,
        sign_in,
        http.coded_errors,
        add_routes,
        store: database.upkeep(),
      )
    })
  }
}
