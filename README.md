# Scoreboard Preset Library

This is an HTTP service for the volunteers who run a sports club's scoreboards. They keep a library
of presets for their venue, and run games by them. A preset gives a sport's periods, its breaks, the
direction of its clock and its overtime.

Each scoreboard display has its own key, fetches the current game, and is told as soon as that
changes. An edit that's saved during a period never changes that period, and takes effect at the
next break.

## A first game

Run this in bash from the project's folder. It needs `stet`, `curl` and `jq`, and port 8080 has to
be free. It keeps its data in a temporary folder, and sends no mail.

```bash
stet build
demo=$(mktemp -d)
DATA=$demo/data SMTP=log MAIL_FROM=club@example.com tmp/main >"$demo/log" 2>&1 &
server=$!
url=http://127.0.0.1:8080
curl -s --retry 10 --retry-connrefused -o /dev/null $url/healthz

# Ann joins, with the code that's mailed to her. Here the mail goes to the log.
curl -s $url/join-code --json '{"name": "ann@example.com"}'
for _ in {1..30}; do grep -q 'Code: ' "$demo/log" && break; sleep 1; done
code=$(sed -n 's/.*Code: \([A-Za-z0-9_-]*\).*/\1/p' "$demo/log")
form='{"name": "ann@example.com", "password": "a long password", "code": "'$code'"}'
token=$(curl -s $url/join --json "$form" | jq -r .token)
ann() { curl -s -H "Authorization: Bearer $token" "$@"; }

# She sets up a venue with a preset and a display.
venue=$url/venues/$(ann $url/venues --json '{"name": "Town rink"}' | jq -r .id)
hockey='{"name": "Hockey", "periods": 3, "period_seconds": 1200, "direction": "down",
  "break_seconds": [600, 600],
  "overtime": {"seconds": 300, "break_seconds": 60, "sudden_death": true}}'
preset=$(ann $venue/presets --json "$hockey" | jq -r .id)
key=$(ann $venue/displays --json '{"name": "North wall"}' | jq -r .key)

# This prints part of what the display fetches.
display() {
  curl -s -H "Authorization: Bearer $key" $url/board | jq -c '.game | {status,
    period: .period.number, minutes: (.period.length_ms / 60000),
    version: .preset.version, pending: .pending_preset.version}'
}

# She makes a game, and begins its first period.
game=$venue/games/$(ann $venue/games --json '{"preset_id": "'$preset'"}' | jq -r .id)
ann -X POST $game/begin-period -o /dev/null
display

# During that period, she shortens the preset's periods from 20 minutes to 15.
ann -X PUT $venue/presets/$preset --json "${hockey/1200/900}" -o /dev/null
display

# To save waiting for the horn, she sets the clock to zero.
ann -X PUT $game/clock --json '{"period": 1, "clock_ms": 0}' -o /dev/null
display

kill $server
```

After the build's own messages, it prints these three lines.

```text
{"status":"running","period":1,"minutes":20,"version":1,"pending":null}
{"status":"running","period":1,"minutes":20,"version":1,"pending":2}
{"status":"on_break","period":2,"minutes":15,"version":2,"pending":null}
```

The second line shows the edit waiting, as version 2, while period 1 keeps its 20 minutes. The third
shows that it has taken effect at the break, so period 2 will last 15.

## How a game works

A venue runs one game at a time, so a building with two rinks is two venues. An operator makes a
game from a preset, begins each period, stops and starts the clock, and adds points. A period ends
by itself when its time runs out. The next begins only when an operator says so, however much of the
break is left.

If regulation ends level and the preset has an overtime, that follows. A sudden-death overtime ends
at the first score. A game has at most one overtime, and is a draw if that ends level too.

### What a display is shown

A display fetches `/board`, and fetches it again at each `changed` event from `/board/events`.

A game's `status` is `not_started`, `running`, `stopped`, `on_break`, `finished` or `called_off`.
Its `period` and `preset` are those being played, or else the next, or the last once it has
finished. One that's called off has no `period`, and keeps the `preset` that it had.
`period.clock_ms` and `break_left_ms` are as of the reply. A display ticks them on by itself, while
the game is `running` or `on_break`, and stops at zero or at `period.length_ms`.

A game that has finished with no overtime played also has a `deciding_preset`, in the form of
`preset`. It's the preset and version by which nothing more follows, which differs from `preset` if
an edit or a switch reached the game after its last period began. For any other game it's null.

### Editing a preset, or switching to another

Each edit of a preset is a new version. It takes effect at once before the game or in a break.
During a period it waits for the break, and is shown meanwhile as the game's `pending_preset`.

If the game was made with the wrong preset, switch it to the right one. A switch takes effect just
as an edit does, and keeps the game's id, score, periods played and clock corrections. A break then
has the new preset's length, counted from when the period ended. From the switch on, edits of the
new preset reach the game, and those of the old one don't. Naming the preset that the game was last
given changes nothing.

An edit or a switch gets 409 `cuts_game_short`, and saves nothing, if it would leave a game under
way fewer regulation periods still to begin, or take away its overtime. Send it again with
`?cut_game_short=true` if that's what you meant. Shorter periods need no confirming.

A switch to a preset that isn't in the venue's library gets 404. Otherwise it gets 409 for the first
of `not_the_current_game`, `game_over` and `cuts_game_short` that applies.

### Correcting the score

To take back a goal, correct the score. **Send `from`,** which is the score that you were looking
at, as in `{"home": 1, "away": 0, "from": {"home": 2, "away": 0}}`. If another operator has changed
the score meanwhile, you then get 409 `score_changed`, and their point isn't lost. A correction
without `from` replaces whatever the score is.

### Setting the clock

If the horn has gone for period 1 and the referee says to put 12 seconds back on a countdown, set
its clock with `{"period": 1, "clock_ms": 12000}`. The period reopens, stopped at 12 seconds, and
that works even if the game had finished. The game keeps a list of these clock corrections.

Setting the clock never changes the score. `clock_ms` is read by the length and direction that the
period began with, so its end is 0 counting down, or its length counting up.

| The period | Set to its end | Set to anything else |
|-|-|-|
| In progress | It ends at once, as if it had run out | A running clock runs on from there, and a stopped one stays stopped |
| Ended | Nothing changes, and it isn't listed | It reopens, `stopped`, with the version that it began with |

It gets 409 for the first of these that applies: `not_the_current_game`, `not_started`, `game_over`,
`wrong_period`, `clock_out_of_range`, and `too_many_corrections` once 1,000 are listed. `game_over`
means that the game was called off, or that a side is ahead after sudden death. To take that goal
back, correct the score first.

## Running it for a club

`stet build` writes the service to tmp/main, which takes its settings from the environment. It needs
`SMTP` and `MAIL_FROM`, to mail the codes with which operators join and reset their passwords.

| Setting | |
|-|-|
| `SMTP` | The club's relay, as HOST:PORT. It has to offer TLS. With `log`, mail is only printed to the log |
| `SMTP_LOGIN` | user:password@HOST, if the relay needs a login |
| `MAIL_FROM` | The address that mail is sent from |
| `HOST`, `PORT`, `HOSTS` | Where it listens (127.0.0.1:8080), and the names that it answers to |
| `DATA` | The folder for its data (`data`) |
| `VENUE_CREATORS` | The email addresses that may create venues, separated by commas, in any case. If it's unset, anyone may |

**If strangers can reach your service, set `VENUE_CREATORS`.** Anyone can join, and whoever can
create a venue can fill the server, or leave the venue on someone else's list. The setting doesn't
remove venues that already exist, so set it from the start.

Back up `DATA` before you upgrade. A new version opens an older one's data, but the older one may
not open it again afterward.

## Routes

Send an operator's token or a display's key in the header `Authorization: Bearer …`. Bodies are
JSON.

| Route | Body | |
|-|-|-|
| `POST /join-code`, `POST /forgot` | `name` | Mails a code. An account's name is its email address |
| `POST /join` | `name`, `password`, `code` | Replies with a `token` |
| `POST /login` | `name`, `password` | Replies with a `token`, which `POST /logout` ends |
| `POST /reset` | `code`, `password` | Sets a new password. Spaces, tabs and line ends around the code are ignored |
| `GET`, `POST /venues` | `name` | The caller's venues. Someone whom `VENUE_CREATORS` leaves out gets 403 `not_a_venue_creator` from `POST` |
| `GET /board`, `GET /board/events` | | For a display: its own venue's board |
| `GET /healthz` | | |

The rest are under `/venues/:venue`, and are for that venue's operators. Its displays may also `GET`
the board, the presets and the games, but not a game's clock corrections.

| Route | Body | |
|-|-|-|
| `GET /board` | | The current game |
| `GET /board/events` | | Server-sent events. Fetch the board again at each `changed` |
| `GET`, `POST /presets` and `GET`, `PUT`, `DELETE /presets/:id` | A preset, as in the first game | `direction` is `up` or `down`, there's one break between each two periods, and `overtime` is optional. A `PUT` that would cut the current game short needs `?cut_game_short=true` |
| `GET`, `POST /games` and `GET`, `DELETE /games/:id` | `preset_id` | A new game becomes the current one |
| `PUT /games/:id/preset` | `preset_id` | Switches the game to the latest version of that preset. One that would cut it short needs `?cut_game_short=true` |
| `POST /games/:id/begin-period` | | Begins the next period or overtime, with its clock running |
| `POST /games/:id/stop-clock`, `/start-clock`, `/call-off` | | |
| `POST /games/:id/points` | `side` (`home` or `away`), `points` (1 if left out) | Adds to the score |
| `PUT /games/:id/score` | `home`, `away`, and optionally `from`, with its own `home` and `away` | Corrects the score, unless it isn't `from`. A level one resumes an overtime that sudden death ended early |
| `PUT /games/:id/clock` | `period` (its number, or `"overtime"`), `clock_ms` | Sets what the clock shows, for the period that began last |
| `GET /games/:id/clock-corrections` | | Oldest first, each with `period`, `from_ms`, `to_ms`, `at` and `by_name`, the operator's address |
| `GET`, `POST /displays` and `DELETE /displays/:id` | `name`, and `password` if the login is over ten minutes old | Replies with the display's `key`, just this once. `registered_by` and `registered_by_name` are the id and address of whoever registered it |
| `GET`, `POST /operators` and `DELETE /operators/:id` | `name` | Shares the venue with someone who has joined |

A list has `items`, and `next` if there may be more, which is passed back as `?from=`. An operator's
write that repeats an `Idempotency-Key` header within a day isn't done twice, so send one with
points. The repeat gets the first reply, with the clock as it was then, or else 409 `already_done`.

## Limits

- Beginning a period can't be undone, and time can then no longer be put back on the one before.
- Calling a game off can't be undone, and needs no confirming.
- Making the next game can't be undone. The last one can then no longer be corrected, even if the
  new one is deleted.
- Only the log shows that mail isn't going out. `/forgot` still gets 202, and `/healthz` 200.
- An account has 20 sessions at most. Another login ends the one that was used least recently.
- In `VENUE_CREATORS`, and when an operator is added, an address matches only an account whose mail
  goes to the same domain. Case is otherwise ignored. Two addresses that differ only as `q@οδος.gr`
  and `q@οδοσ.gr` do are at different domains, but can't both have accounts. Whoever joins second
  gets 409 `taken`.
- The service's first version let an edit replace the rules of a game that had finished. A game that
  it saved that way shows the edit as its `deciding_preset`, since the earlier rules weren't kept.

## What's proved, and what's tested

`stet prove` checks the proofs, which cover every input. `stet test --scripts` runs the tests, which
cover the cases that they try.

### Proved of a game

These are proved of how the current game is played and shown, for every preset and time.
- The clock stays between zero and the period's length, as the preset that's shown gives it. It
  keeps real time while it runs, stands still while it's stopped, and jumps only when it's set. A
  period ends when its time runs out, and sooner only by sudden death, being set to its end or being
  called off.
- Setting the clock does what its table above says, to exactly that value. The period keeps its
  version, and the game keeps its score and any edit that had reached it. While the game's list of
  corrections has room, it's refused only for the reasons above, in that order.
- A period that's set to its end by mistake can be put back, however much later, if nothing else has
  been done and that list has room. The game is then just as if the clock had been stopped instead.
- An edit that's saved during a period doesn't change its clock, its rules or when it ends, and is
  shown as pending. One that's saved after the game is over doesn't change the game.
- A switch gives the game the new preset, and keeps its score and the period that it's in or has
  just played. The period in progress is shown with its own preset, and the new one as pending.
  Naming the preset that the game was last given changes nothing.
- A game refuses an edit or a switch that would cut it short, unless that's confirmed, and refuses
  any switch once it's over. It accepts the rest.
- A game under way never loses a period or its overtime to an unconfirmed edit or switch, whatever
  the score turns out to be. So no such change ends it, at once or when the period runs out.
- Switching back, confirmed, undoes a wrong switch, if the game hasn't finished and nothing else has
  been done. That needs the library to have the old preset just as the game had it. If it has been
  deleted, there's no switching back, and if it has a newer version, the game gets that.
- Regulation has as many periods as the preset says. Overtime follows if the preset has one and the
  score is level, and never otherwise. A game that's waiting for a period can always begin it.
- Points go to the side that scored, a correction sets the score, and no other action or edit moves
  it. A sudden-death overtime ends at the first score with that side ahead, and is never in play
  while a side is ahead.
- A correction that names the score it started from never replaces any other score. It's refused
  only before the game, once it's called off, or else because the score isn't that one.
- If a score ended sudden death early, only a correction to a level score resumes it. It's then
  stopped, with the version that it began with and exactly the time that it had left. No score
  correction reopens one that ran out.
- A game that has finished with no overtime played shows the rules that it was last given as its
  `deciding_preset`, and no other game has one. Those are the rules that decide whether it goes on.
- The score, status and period that are sent are the game's own. A break counts down in real time
  from the length that the preset gives it, and rests at zero.

### Proved of what's saved

These are proved of every route, including any that's added later, and checked again at each save.
- No period mixes two presets or two versions. A period keeps its version, even if it's corrected or
  reopened, and periods begin in order, each with the latest version that its game was given.
- A clock jumps only in a change that adds that jump to the end of the game's list, with the true
  period, values, time and operator. Nothing else is listed. A list is never rewritten, and is
  deleted with its game and no sooner.
- Saving an edit of a preset gives it to the current game, if that was last given that preset and
  isn't over. No other preset's edit reaches it.
- A game only gets new rules from its own venue's library, as that has them at the time.
- A switch changes no score, and no preset in any library.
- A game that has finished or been called off gets no new rules. Calling it off during a period
  leaves it with that period's, even if an edit was waiting.
- No change turns a sudden-death overtime into a draw with time left on its clock. Only a listed
  correction reopens one that ran out.
- A game isn't replaced or deleted until it's over, and only the current one can be changed.
- Each saved change to the current game is marked as news for its displays.
- Only a venue's operators can change it, its presets, its games or their lists of corrections.
- No venue is created unless its creator passes the check against `VENUE_CREATORS`. Reading that
  setting, and matching its addresses to accounts, are only tested.

It's also proved that a route can open a venue's saved presets, games and clock corrections only for
that venue's own operators and displays. That displays can't read the corrections is only tested.

### Where the proofs stop

- They trust the library to store rows, to write JSON, and to say whose a session or a key is.
- They take the machine's time as given. If that's set forward, a running clock jumps on, and its
  period may end. If it's set back, the clock goes back as far as where it was last started, and
  waits there. A period or a game that ran out with nothing saved since is then on again.
- They don't see the request or the reply. It's only tested that each route does what it's named
  for, with the values, preset and confirmation that were sent, and shows that game as of the
  present time. That a refused edit stays out of the library is also only tested.
- It's only tested that an outsider can't learn who a venue's operators are, which displays it has,
  or how many presets and games. What the time that a reply takes gives away isn't tested.

### Only tested

- Joining, password reset and which account is added as an operator are only tested. Mail is tested
  with a simulated relay, and not a real one.
- It's only tested that a display's key changes nothing, who may make and revoke keys, and who is
  named as registering each.
- It's only tested how clock corrections are shown and paged, that live events arrive, and that the
  limits are kept.
- It's only tested that games saved by an older version are read as they were, and that saves
  survive crashes, repeats and requests that arrive together.
