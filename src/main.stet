// Miniature Snowball Skirmish: the server's settings and start. NOTES.md lists the rules that must
// always hold, and README.md says what checks each of them.
import cores
import settings
import system
import server/auth
import server/config
import server/http
import server/members
import server/private_rows
import server/saved_state
import server/saved_state_disk
import ./access
import ./accounts
import ./catalog
import ./leaving
import ./lobby
import ./play
import ./privacy
import ./referee
import ./state { database, sculptor_role }

// A seat or a replay can only be read for the player whose it is, or to play a turn.
claim never uses private_rows.read_as except [
  access.player_for,
  access.writer_for,
  referee.play_turn,
]

fn add_routes(edit router: http.Router<Text>) {
  accounts.add_routes(edit router)
  catalog.add_routes(edit router)
  lobby.add_routes(edit router)
  play.add_routes(edit router)
  leaving.add_routes(edit router)
  referee.add_routes(edit router)
  router.health("/healthz", () => true)
}

fn sign_in(request: http.SignInRequest) -> auth.SignIn<Text> {
  members.identify_caller(request, database.members())
}

fn main() {
  system.private_file_modes()  // so that this machine's other users can't read what it saves
  host = settings.host("HOST") else "127.0.0.1"
  port = settings.port("PORT") else 8080
  http_config = http.Config { max_body: 65_536, staff_role: sculptor_role, logged_params: ["id"] }

  // Check the settings first, since opening the data may upgrade it, and that can't be undone.
  http_config.validate(host)
  with saved_state.Store = saved_state_disk.open(database) {
    accounts.appoint_sculptor()
    cores.each(config.core_count(port), _ => {
      http.serve(
        host,
        port,
        http_config,
        sign_in,
        http.coded_errors,
        add_routes,
        store: database.upkeep(),
      )
    })
  }
}
