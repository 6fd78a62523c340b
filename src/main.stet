// A service that summarizes roadside sound levels, and measures how much a noise barrier helped.
// NOTES.md has the rules that must always hold, and README.md says what checks each of them.

import cores
import settings
import system
import server/auth
import server/config
import server/http
import server/members
import server/private_rows
import server/saved_state
import server/saved_state_disk
import ./access
import ./accounts
import ./deleting
import ./disturbances
import ./field_notes
import ./meter_keys
import ./pair_list
import ./people
import ./posting
import ./privacy
import ./reports
import ./results
import ./sites
import ./state { database }
import ./studies
import ./summaries

// A study's private rows can only be read by those whom access.stet lets in.
claim never uses private_rows.read_as except [
  access.permit,
  access.permit_for_anyone_in,
  access.permit_to_post,
  state.State.rules,
]

// A permit opens all of a study's rows, so a resident gets one only for the replies that
// privacy.stet describes.
claim never uses access.permit_for_anyone_in except [
  studies.studies_for,
  studies.study_for,
  sites.sites_for,
  reports.report_for,
]

fn add_routes(edit router: http.Router<Text>) {
  claim before http.Router.adds(_, route, _) {
    privacy.covers(route.text)
      or route.text is "POST /join" | "POST /login" | "POST /logout" | "POST /password"
        | "POST /studies" | "GET /studies" | "GET /healthz"
  }

  accounts.add_routes(edit router)
  studies.add_routes(edit router)
  people.add_routes(edit router)
  sites.add_routes(edit router)
  deleting.add_routes(edit router)
  posting.add_routes(edit router)
  meter_keys.add_routes(edit router)
  disturbances.add_routes(edit router)
  field_notes.add_routes(edit router)
  summaries.add_routes(edit router)
  results.add_routes(edit router)
  pair_list.add_routes(edit router)
  reports.add_routes(edit router)
  router.health("/healthz", () => true)
}

fn sign_in(request: http.SignInRequest) -> auth.SignIn<Text> {
  members.identify_caller(request, database.members())
}

// HOSTS lists the names that the server answers to, and DATA is the folder for its data.
fn main() {
  system.private_file_modes()  // so that this machine's other users can't read what it saves
  host = settings.host("HOST") else "127.0.0.1"
  port = settings.port("PORT") else 8080
  http_config = http.Config {
    max_body: 65_536,
    logged_params: ["study", "site", "member", "disturbance"],
  }

  // Check the settings first, since opening the data may upgrade it, and that can't be undone.
  http_config.validate(host)
  with saved_state.Store = saved_state_disk.open(database) {
    cores.each(config.core_count(port), _ => {
      http.serve(
        host,
        port,
        http_config,
        sign_in,
        http.coded_errors,
        add_routes,
        store: database.upkeep(),
      )
    })
  }
}
