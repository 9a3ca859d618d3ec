// Helpers for the tests that run the real server on a simulated network, disk and clock.
import json
import time
import server/scenarios { OpenStream, Reply, TestClient, anonymous, as_user }
import ./main
import ./preset { Preset }
import ./samples { junior, senior }

pub fn with_server(scene: fn()) {
  settings = ["SMTP={scenarios.mail_relay_address("smtp")}", "MAIL_FROM=club@example.com"]
  scenarios.run(main.main, settings: settings, scene)
}

pub fn is_refused(reply: Reply, code: Str) -> Bool {
  reply.status() == 409 and reply.text_at("error") == code
}

// The time that a game's reply is as of.
pub fn as_of(game: Reply) -> Moment {
  time.parse(game.text_at("as_of")) else panic("as_of isn't a time")
}

// A name that isn't a whole address is at example.com.
pub fn address_of(name: Str) -> Text {
  if name.has('@') { name } else { "{name}@example.com" }
}

pub fn try_joining(name: Str, code: Str) -> Reply {
  body = json.object().put("name", address_of(name)).put("password", "{name} password")
  anonymous().post("/join", body.put("code", code).finish())
}

pub fn sign_up(name: Str) -> TestClient {
  as_user(name).with_login(try_joining(name, mailed_code("/join-code", name)))
}

pub fn try_password(name: Str, password: Str) -> Reply {
  body = json.object().put("name", address_of(name)).put("password", password).finish()
  anonymous().post("/login", body)
}

pub fn log_in(name: Str) -> TestClient {
  as_user(name).with_login(try_password(name, "{name} password"))
}

// Asks the route at `path` to mail this person a code.
pub fn ask_for_code(path: Str, name: Str) -> Reply {
  anonymous().post(path, json.object().put("name", address_of(name)).finish())
}

pub fn code_in(mails: [scenarios.OutgoingCall]) -> Text {
  (_, code) = scenarios.last_as_reply(mails).body.cut_text("Code: ")
  (code else panic("the mail has no code")).trim()
}

// `recipient` is the address that the relay was given, which may be another spelling of the one
// that was asked for.
pub data CodeMail { code: Text, recipient: Text }

pub fn CodeMail.domain(self) -> Str { @recipient.cut('@').1 else panic("a recipient has a domain") }

// Asks for a code, and waits for the one mail that's sent.
pub fn receive_mail(path: Str, name: Str) -> CodeMail {
  since = scenarios.checkpoint()
  expect ask_for_code(path, name).status() == 202
  expect scenarios.becomes_true(20s, () => not since.outgoing_calls("MAIL").is_empty())
  [mail] = since.outgoing_calls("MAIL") else panic("one mail is sent")
  recipient = mail.text.words().get(1) else panic("a mail's call begins with its recipient")
  CodeMail { code: code_in([mail]), recipient }
}

// The code in that mail, which has to go to exactly this person's address.
pub fn mailed_code(path: Str, name: Str) -> Text {
  mail = receive_mail(path, name)
  expect mail.recipient == address_of(name)
  mail.code
}

// Joins under an address of any script. Returns the new operator, and the domain that their code
// was mailed to.
pub fn sign_up_abroad(address: Str) -> (TestClient, Text) {
  mail = receive_mail("/join-code", address)
  (as_user(mail.domain()).with_login(try_joining(address, mail.code)), mail.domain())
}

pub fn reset(code: Str, password: Str) -> Reply {
  anonymous().post("/reset", json.object().put("code", code).put("password", password).finish())
}

// Returns the new venue's path.
pub fn add_venue(operator: TestClient, name: Str = "Rink") -> Text {
  id = operator.post("/venues", json.object().put("name", name).finish()).text_at("id")
  "/venues/{id}"
}

// Returns the new preset's id.
pub fn add_preset(operator: TestClient, venue: Str, preset: Preset) -> Text {
  operator.post("{venue}/presets", json.encode(preset)).text_at("id")
}

// The body of a request that makes a game by this preset, or switches one to it.
pub fn choice_of(preset_id: Str) -> Text { json.object().put("preset_id", preset_id).finish() }

pub fn post_game(operator: TestClient, venue: Str, preset_id: Str) -> Reply {
  operator.post("{venue}/games", choice_of(preset_id))
}

// Returns the new game's path.
pub fn add_game(operator: TestClient, venue: Str, preset_id: Str) -> Text {
  "{venue}/games/{post_game(operator, venue, preset_id).text_at("id")}"
}

// Ann's rink, with one preset and a game that hasn't started. `venue` and `game` are paths.
pub data Rink { ann: TestClient, venue: Text, preset_id: Text, game: Text }

pub fn open_rink(preset: Preset) -> Rink {
  ann = sign_up("ann")
  venue = add_venue(ann)
  preset_id = add_preset(ann, venue, preset)
  Rink { ann, venue, preset_id, game: add_game(ann, venue, preset_id) }
}

// A rink with a new game by Senior, and the ids of Senior and Junior.
pub fn rink_with_both() -> (Rink, Text, Text) {
  rink = open_rink(senior)
  (rink, rink.preset_id, add_preset(rink.ann, rink.venue, junior))
}

pub fn Rink.press(self, button: Str) -> Reply { @ann.post("{@game}/{button}", "") }

pub fn Rink.score(self, side: Str) -> Reply {
  @ann.post("{@game}/points", json.object().put("side", side).finish())
}

pub fn Rink.correct(self, home: Int, away: Int) -> Reply {
  @ann.put("{@game}/score", json.object().put("home", home).put("away", away).finish())
}

pub fn Rink.set_clock(self, period: Int, clock_ms: Int) -> Reply {
  @ann.put("{@game}/clock", json.object().put("period", period).put("clock_ms", clock_ms).finish())
}

pub const confirmed = "?cut_game_short=true"

// Ann edits the rink's own preset, or else the one with this id.
pub fn Rink.try_saving(self, preset: Preset, query: Str = "", id: Str? = none) -> Reply {
  @ann.put("{@venue}/presets/{id else @preset_id}{query}", json.encode(preset))
}

pub fn Rink.save(self, preset: Preset, query: Str = "", id: Str? = none) {
  expect @try_saving(preset, query, id).status() == 200
}

pub fn Rink.look(self) -> Reply { @ann.get(@game) }

pub fn Rink.play_periods(self, count: Int) {
  for _ in 0..count {
    expect @press("begin-period").status() == 200
    scenarios.move_clock(1h)
  }
}

pub fn register_display(operator: TestClient, venue: Str, name: Str = "North wall") -> Reply {
  operator.post("{venue}/displays", json.object().put("name", name).finish())
}

pub fn as_display(name: Str, registered: Reply) -> TestClient {
  as_user("{name}-display").with_header("authorization", "Bearer {registered.text_at("key")}")
}

pub fn Rink.add_display(self) -> TestClient { as_display("rink", register_display(@ann, @venue)) }

// Whether the board's next event is `changed`, and comes in time.
pub fn is_told(live: OpenStream, limit: Duration = 200ms) -> Bool {
  live.next(limit).contains("changed")
}

// Opens a board's events, and reads the one that's sent at once.
pub fn listen(client: TestClient, path: Str = "/board/events") -> OpenStream {
  live = client.stream(path)
  expect is_told(live)
  live
}

pub fn add_operator(operator: TestClient, venue: Str, name: Str) -> Reply {
  operator.post("{venue}/operators", json.object().put("name", address_of(name)).finish())
}
