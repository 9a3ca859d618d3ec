// A library of scoreboard presets, and the games that are played by them. NOTES.md lists the rules
// that must always hold, and README.md has the routes.

import cores
import settings
import smtp
import system
import server/auth
import server/config
import server/http
import server/mail
import server/members
import server/private_rows
import server/saved_state
import ./access
import ./accounts
import ./board
import ./clock
import ./displays
import ./games
import ./mailing
import ./operators
import ./presets
import ./state { database }
import ./switch
import ./venue_creators
import ./venues

// A venue's rows can only be read through access.stet, whose claims say whom it lets in, and by the
// rules, which only say whether a change is saved.
claim never uses private_rows.read_as except [
  access.viewer_for,
  access.writer_for,
  state.State.rules,
]

fn add_routes(edit router: http.Router<Text>, mail_sender: smtp.Address) {
  accounts.add_routes(edit router)
  venues.add_routes(edit router)
  operators.add_routes(edit router)
  presets.add_routes(edit router)
  games.add_routes(edit router)
  clock.add_routes(edit router)
  switch.add_routes(edit router)
  displays.add_routes(edit router)
  board.add_routes(edit router)
  mailing.add_senders(edit router, mail_sender)
  router.health("/healthz", () => true)
}

fn sign_in(request: http.SignInRequest) -> auth.SignIn<Text> {
  members.identify_caller(request, database.members())
}

fn main() {
  system.private_file_modes()  // so that this machine's other users can't read what it saves
  host = settings.host("HOST") else "127.0.0.1"
  port = settings.port("PORT") else 8080

  http_config = http.Config { max_body: 65_536, logged_params: ["venue", "id"] }

  // Check the settings first, since opening the data may upgrade it, and that can't be undone.
  http_config.validate(host)
  mail_sender = mailing.sender_from_settings()
  _ = mailing.relay_from_settings()
  creators = venue_creators.from_settings()

  store_options = saved_state.Options { members: members.Options { names: :confirmed_emails } }
  with settings.Given = settings.give(creators), saved_state.Store = database.open(store_options) {
    cores.each(config.core_count(port), _ => {
      with mail.Transport = mailing.relay_from_settings() {
        http.serve(
          host,
          port,
          http_config,
          sign_in,
          http.coded_errors,
          router => add_routes(edit router, mail_sender),
          store: database.upkeep(),
        )
      }
    })
  }
}
