// A team's notebook, which tells authors when others link to or embed their paragraphs.

import cores
import net
import settings
import system
import server/auth
import server/config
import server/http
import server/saved_state
import ./accounts
import ./backlog
import ./history
import ./inbox
import ./notes
import ./state { database }
import ./upgrade
import ./versions
import ./waiting

fn add_routes(edit router: http.Router<Text>) {
  accounts.add_routes(edit router)
  notes.add_routes(edit router)
  history.add_routes(edit router)
  inbox.add_routes(edit router)
  waiting.add_routes(edit router)
  versions.add_job(edit router)
  backlog.add_job(edit router)
  router.health("/healthz", () => true)
}

fn sign_in(request: http.SignInRequest) -> auth.SignIn<Text> {
  accounts.identify(request, settings.Given<accounts.Team>.get())
}

fn main() {
  open_and_serve() catch upgrade.TooLarge(_) {
    upgrade.run_without_limit()
    open_and_serve()
  }
}

// HOSTS lists the names that the server answers to, and DATA is the folder for its data.
fn open_and_serve() {
  system.private_file_modes()  // so that this machine's other users can't read what it saves
  host = settings.host("HOST") else "127.0.0.1"
  port = settings.port("PORT") else 8080
  join_code = settings.secret("JOIN_CODE")
  former_names = accounts.read_former_names()

  http_config = http.Config {
    max_body: 65_536,
    logged_params: ["id"],  // The log shows each write's :id, so it mustn't be a secret.
  }

  // Check the settings first, since opening the data may upgrade it, and that can't be undone.
  http_config.validate(host)
  with saved_state.Store = database.open() {
    team = accounts.Team { join_code, former_ids: accounts.find_former_ids(former_names) }
    upgrade.run()
    serve(host, port, http_config, team)
  }
}

fn serve(host: net.Host, port: net.Port, http_config: http.Config, team: accounts.Team) {
  with settings.Given = settings.give(team) {
    // Up to four cores serve requests. They share what's provided above, and each has its own
    // copy of anything that's created inside this call.
    cores.each(config.core_count(port), _ => {
      http.serve(
        host,
        port,
        http_config,
        sign_in,
        http.coded_errors,
        add_routes,
        store: database.upkeep(),
      )
    })
  }
}
