# Scoreboard Preset Library

An HTTP service in which volunteer operators keep sport presets for their venue, and run games by
them. Each scoreboard display has its own key, fetches the current game, and is told as soon as it
changes. An edit that's saved during a period takes effect at the next break.

## Running it

    stet build
    SMTP=log MAIL_FROM=club@example.com tmp/main

| Setting | |
|-|-|
| `SMTP` | The club's relay, as HOST:PORT. It has to offer TLS. With `log`, mail is only printed to the log |
| `SMTP_LOGIN` | user:password@HOST, if the relay needs a login |
| `MAIL_FROM` | The address that mail is sent from |
| `HOST`, `PORT`, `HOSTS` | Where it listens (127.0.0.1:8080), and the names that it answers to |
| `DATA` | The folder for its data (`data`) |

Replace each word in capitals with the value from an earlier reply. CODE is in the mail.

    url=127.0.0.1:8080
    curl $url/join-code --json '{"name": "ann@example.com"}'
    curl $url/join --json '{"name": "ann@example.com", "password": "a long password", "code": "CODE"}'
    ann='Authorization: Bearer TOKEN'
    curl $url/venues -H "$ann" --json '{"name": "Town rink"}'
    curl $url/venues/VENUE/presets -H "$ann" --json '{"name": "Hockey", "periods": 3,
      "period_seconds": 1200, "direction": "down", "break_seconds": [600, 600],
      "overtime": {"seconds": 300, "break_seconds": 60, "sudden_death": true}}'
    curl $url/venues/VENUE/displays -H "$ann" --json '{"name": "North wall"}'
    curl $url/venues/VENUE/games -H "$ann" --json '{"preset_id": "PRESET"}'
    curl $url/venues/VENUE/games/GAME/begin-period -H "$ann" -X POST
    curl $url/board -H 'Authorization: Bearer KEY'
    curl $url/board/events -H 'Authorization: Bearer KEY' -N

## Routes

| Route | Body | |
|-|-|-|
| `POST /join-code`, `POST /forgot` | `name` | Mails a code. An account's name is its email address |
| `POST /join` | `name`, `password`, `code` | Replies with a `token` |
| `POST /login` | `name`, `password` | Replies with a `token`, which `POST /logout` ends |
| `POST /reset` | `code`, `password` | Sets a new password |
| `GET`, `POST /venues` | `name` | The caller's venues |
| `GET /board`, `GET /board/events` | | For a display: its own venue's board |
| `GET /healthz` | | |

The rest are under `/venues/:venue`, and are for that venue's operators. Its displays may also `GET`
the board, the presets and the games.

| Route | Body | |
|-|-|-|
| `GET /board` | | The current game |
| `GET /board/events` | | Server-sent events. Fetch the board again at each `changed` |
| `GET`, `POST /presets` and `GET`, `PUT`, `DELETE /presets/:id` | A preset, as above | `direction` is `up` or `down`, there's one break between each two periods, and `overtime` is optional |
| `GET`, `POST /games` and `GET`, `DELETE /games/:id` | `preset_id` | A new game becomes the current one |
| `POST /games/:id/begin-period` | | Begins the next period or overtime, with its clock running |
| `POST /games/:id/stop-clock`, `/start-clock`, `/call-off` | | |
| `POST /games/:id/points` | `side` (`home` or `away`), `points` (1 if left out) | Adds to the score |
| `PUT /games/:id/score` | `home`, `away` | Corrects the score |
| `GET`, `POST /displays` and `DELETE /displays/:id` | `name`, and `password` if the login is over ten minutes old | Replies with the display's `key`, just this once |
| `GET`, `POST /operators` and `DELETE /operators/:id` | `name` | Shares the venue with someone who has joined |

A list has `items`, and `next` if there may be more, which is passed back as `?from=`. A write that
repeats an `Idempotency-Key` header isn't done twice, so send one with points.

A game's `status` is `not_started`, `running`, `stopped`, `on_break`, `finished` or `called_off`.
Its `period` and `preset` are those being played, or else the next, or the last once it has
finished. An edit that's waiting for the break is its `pending_preset`. `period.clock_ms` and
`break_left_ms` are as of the reply. A display ticks them on by itself, while the game is `running`
or `on_break`, and stops at zero or at `period.length_ms`.

## What's proved, and what's tested

Proved, for every preset, game and time:
- The clock that's sent is between zero and the length that the preset beside it gives the period.
- An edit that's saved during a period doesn't change its clock, its rules or when it ends, and no
  operator's action changes a period's version. Each period begins with the latest version that its
  game was given. That saving a preset gives the edit to the current game is only tested.
- Periods are played in order. Overtime begins only if the preset has one, regulation is over and
  the score is level.
- A sudden-death overtime never goes on once a side is ahead, and nothing restarts it.
- A venue's saved presets and games can be read only by its own operators and displays, and changed
  only by its operators. This trusts the library to say whose a session or a key is.

Only tested: how much time the clock has counted and the lengths of breaks (against a model that
ticks), adding up the score, joining, password reset, who may make and revoke keys, live events,
the limits, and that saves survive crashes and requests that arrive together. Mail is tested with a
simulated relay, and not a real one.
