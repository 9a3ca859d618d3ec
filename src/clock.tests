import tasks
import server/scenarios { Reply, kill, move_clock, start }
import ./preset { Overtime, Preset }
import ./samples { senior, soccer }
import ./scenes {
  Rink, add_game, add_operator, add_venue, as_of, is_refused, is_told, listen, open_rink, post_game,
  sign_up, with_server,
}

with scenarios

const football: Preset = Preset { ..soccer, name: "Football", period_seconds: 2700 }

// `period` is JSON.
fn clock_body(period: Str, clock_ms: Int) -> Text {
  "\{\"period\":{period},\"clock_ms\":{clock_ms}}"
}

fn set_overtime(rink: Rink, clock_ms: Int) -> Reply {
  rink.ann.put("{rink.game}/clock", clock_body(`"overtime"`, clock_ms))
}

fn listed(rink: Rink) -> Reply { rink.ann.get("{rink.game}/clock-corrections") }

fn shows_clock(game: Reply, status: Str, clock_ms: Int) -> Bool {
  game.text_at("status") == status and game.int_at("period.clock_ms") == clock_ms
}

// What a countdown that showed `ms` at one reply shows at a later one. A scene's calls take a few
// simulated milliseconds each, so that's never a round number.
fn counted_down(ms: Int, earlier: Reply, later: Reply) -> Int {
  (ms * 1ms - (as_of(later) - as_of(earlier))).ms()
}

// Period 1 is stopped after about 100 seconds.
fn stopped_rink() -> Rink {
  rink = open_rink(senior)
  _ = rink.press("begin-period")
  move_clock(100s)
  _ = rink.press("stop-clock")
  rink
}

test "a stopped clock stays where it's set, and a running one runs on from there" {
  with_server(() => {
    rink = stopped_rink()
    stopped_at = rink.look().int_at("period.clock_ms")
    live = listen(rink.add_display())
    first = rink.set_clock(1, 1_112_000)
    expect shows_clock(first, "stopped", 1_112_000) and is_told(live)
    move_clock(1m)
    expect shows_clock(rink.look(), "stopped", 1_112_000)

    started = rink.press("start-clock")
    move_clock(10s)
    second = rink.set_clock(1, 500_000)
    expect shows_clock(second, "running", 500_000)
    move_clock(5s)
    later = rink.look()
    expect shows_clock(later, "running", counted_down(500_000, second, later))

    items = [
      (stopped_at, 1_112_000, first),
      (counted_down(1_112_000, started, second), 500_000, second),
    ].map(((from, to, reply)) => {
      item = json.object().put("period", 1).put("from_ms", from).put("to_ms", to)
      item.put("at", reply.text_at("as_of")).put("by_name", "ann@example.com").finish()
    })

    expect listed(rink).body == "\{\"items\":[{items.join(",")}],\"next\":null}"
  })
}

test "the clock is read by the period's own rules, and a waiting edit takes effect at its end" {
  with_server(() => {
    rink = stopped_rink()
    rink.save(Preset { ..senior, period_seconds: 600, direction: :up })
    corrected = rink.set_clock(1, 900_000)
    expect shows_clock(corrected, "stopped", 900_000)
    expect corrected.int_at("period.length_ms") == 1_200_000
    expect corrected.int_at("preset.version") == 1

    expect is_refused(rink.set_clock(1, 1_200_001), "clock_out_of_range")
    expect is_refused(rink.set_clock(1, Int.max_value()), "clock_out_of_range")
    expect rink.set_clock(1, -1).status() == 400
    expect is_refused(rink.set_clock(2, 1_200_001), "wrong_period")

    ended = rink.set_clock(1, 0)
    expect shows_clock(ended, "on_break", 0) and ended.int_at("period.number") == 2
    expect ended.int_at("preset.version") == 2 and ended.int_at("period.length_ms") == 600_000
    expect ended.int_at("break_left_ms") == 600_000
    expect listed(rink).int_at("items.size") == 2
  })
}

test "a period that's reopened in the break has its own version, and then a whole break" {
  with_server(() => {
    rink = open_rink(senior)
    display = rink.add_display()
    began = rink.press("begin-period")
    move_clock(1300s)
    rink.save(Preset { ..senior, period_seconds: 900 })
    live = listen(display)
    unchanged = rink.set_clock(1, 0)
    expect unchanged.int_at("break_left_ms") == counted_down(1_800_000, began, unchanged)
    expect listed(rink).int_at("items.size") == 0 and live.read_for(2s).is_empty()

    reopened = rink.set_clock(1, 1_000_000)
    expect reopened.text_at("status") == "stopped" and is_told(live)
    expect reopened.json_at("period")
      == `{"number":1,"is_overtime":false,"clock_ms":1000000,"length_ms":1200000}`
    expect reopened.int_at("preset.version") == 1 and reopened.int_at("pending_preset.version") == 2
    expect listed(rink).int_at("items.0.from_ms") == 0

    _ = rink.set_clock(1, 3000)
    started = rink.press("start-clock")
    move_clock(3s)
    at_break = rink.look()
    expect at_break.int_at("break_left_ms") == counted_down(603_000, started, at_break)
    expect at_break.int_at("preset.version") == 2
    _ = rink.press("begin-period")
    expect is_refused(rink.set_clock(1, 3000), "wrong_period")
  })
}

test "a finished game that's given time back is decided afresh, without an edit saved meanwhile" {
  with_server(() => {
    rink = open_rink(senior)
    rink.play_periods(3)
    expect rink.correct(2, 1).text_at("status") == "finished"
    overtime = Overtime { seconds: 600, break_seconds: 60, sudden_death: true }
    rink.save(Preset { ..senior, overtime })

    reopened = rink.set_clock(3, 4000)
    expect shows_clock(reopened, "stopped", 4000)
      and reopened.json_at("score") == `{"home":2,"away":1}`
    expect reopened.int_at("preset.version") == 1 and reopened.json_at("pending_preset") == "null"

    _ = rink.press("start-clock")
    _ = rink.score("away")
    move_clock(4s)
    at_break = rink.look()
    expect at_break.text_at("status") == "on_break"
    expect at_break.json_at("period")
      == `{"number":null,"is_overtime":true,"clock_ms":300000,"length_ms":300000}`
    expect is_refused(set_overtime(rink, 4000), "wrong_period")
  })
}

test "sudden death's clock can be set only while the score is level" {
  with_server(() => {
    rink = open_rink(senior)
    rink.play_periods(3)
    _ = rink.correct(2, 2)
    _ = rink.press("begin-period")
    move_clock(40s)
    won_at = rink.score("home").int_at("period.clock_ms")
    expect is_refused(set_overtime(rink, 270_000), "game_over")

    _ = rink.correct(2, 2)
    expect shows_clock(set_overtime(rink, 270_000), "stopped", 270_000)
    expect sign_up("bo").put("{rink.game}/clock", clock_body(`"overtime"`, 0)).status() == 404
    expect listed(rink).int_at("items.0.from_ms") == won_at
    expect listed(rink).json_at("items.0.period") == `"overtime"`

    drawn = set_overtime(rink, 0)
    expect shows_clock(drawn, "finished", 0) and drawn.json_at("score") == `{"home":2,"away":2}`
    expect shows_clock(rink.correct(2, 2), "finished", 0)
    expect shows_clock(set_overtime(rink, 2000), "stopped", 2000)

    started = rink.press("start-clock")
    move_clock(1s)
    result = rink.score("away")
    expect shows_clock(result, "finished", counted_down(2000, started, result))
    expect result.json_at("score") == `{"home":2,"away":3}`
  })
}

test "a clock that counts up ends at its length, and a reopened game can't be replaced" {
  with_server(() => {
    rink = open_rink(football)
    rink.play_periods(1)
    _ = rink.press("begin-period")
    _ = rink.score("home")
    expect shows_clock(rink.set_clock(2, 2_700_000), "finished", 2_700_000)

    reopened = rink.set_clock(2, 0)
    expect shows_clock(reopened, "stopped", 0) and reopened.int_at("period.number") == 2
    expect listed(rink).int_at("items.1.from_ms") == 2_700_000
    expect listed(rink).int_at("items.1.to_ms") == 0
    expect is_refused(post_game(rink.ann, rink.venue, rink.preset_id), "game_not_over")
  })
}

test "a game's list is for its own operators, and lasts until the game is deleted" {
  with_server(() => {
    rink = open_rink(senior)
    expect is_refused(rink.set_clock(1, 1000), "not_started")
    _ = rink.press("begin-period")
    expect rink.set_clock(1, 60_000).status() == 200
    _ = rink.press("call-off")
    expect is_refused(rink.set_clock(1, 1000), "game_over")

    next = Rink { ..rink, game: add_game(rink.ann, rink.venue, rink.preset_id) }
    expect is_refused(rink.set_clock(1, 1000), "not_the_current_game")
    expect listed(rink).int_at("items.size") == 1 and listed(next).int_at("items.size") == 0
    _ = next.press("begin-period")
    expect next.set_clock(1, 60_000).status() == 200

    bo = sign_up("bo")
    _ = add_venue(bo, "Gym")
    for (outsider, status) in [(rink.add_display(), 401), (bo, 404)] {
      for game in [rink.game, next.game] {
        expect outsider.put("{game}/clock", clock_body("1", 1000)).status() == status
        expect outsider.get("{game}/clock-corrections").status() == status
      }
    }

    expect rink.ann.delete(rink.game).status() == 204
    expect listed(rink).status() == 404 and listed(next).int_at("items.size") == 1
  })
}

test "a correction is listed once, and names its operator even after they've left" {
  with_server(() => {
    rink = stopped_rink()
    bob = sign_up("bob").with_header("idempotency-key", "the-first-correction")
    bobs_id = add_operator(rink.ann, rink.venue, "bob").text_at("id")
    for _ in 0..2 {
      expect bob.put("{rink.game}/clock", clock_body("1", 60_000)).status() == 200
    }

    expect rink.ann.delete("{rink.venue}/operators/{bobs_id}").status() == 204

    kill()
    start([])
    expect shows_clock(rink.look(), "stopped", 60_000) and listed(rink).int_at("items.size") == 1
    expect listed(rink).text_at("items.0.by_name") == "bob@example.com"
  })
}

test "a malformed request gets 400, before any other refusal" {
  with_server(() => {
    rink = open_rink(senior)
    bad_periods =
      ["0", "101", "1.5", `"1"`, `"Overtime"`, "null"].map(period => clock_body(period, 1000))
    bad_clocks = ["-1", "0.5", `"1"`, "null"].map(ms => "\{\"period\":1,\"clock_ms\":{ms}}")
    for bad in bad_periods + bad_clocks + [`{"period":1}`, `{"clock_ms":1000}`] {
      expect rink.ann.put("{rink.game}/clock", bad).status() == 400
    }

    expect is_refused(rink.set_clock(100, 0), "not_started")
  })
}

test "corrections that arrive together are listed in the order that they moved the clock" {
  with_server(() => {
    rink = stopped_rink()
    var clock = rink.look().int_at("period.clock_ms")
    replies = simulate(only: [], () => tasks.map_index(3, i => rink.set_clock(1, 1000 + i)))
    expect replies.all(reply => reply.status() == 200)
    list = listed(rink)
    expect list.int_at("items.size") == 3
    for i in 0..3 {
      expect list.int_at("items.{i}.from_ms") == clock
      clock = list.int_at("items.{i}.to_ms")
    }

    expect shows_clock(rink.look(), "stopped", clock)
  })
}

test "a period is either reopened or followed by the next, even if both are asked for at once" {
  with_server(() => {
    rink = open_rink(senior)
    rink.play_periods(1)
    (corrected, began) = simulate(only: [], () => {
      tasks.all(() => rink.set_clock(1, 12_000), () => rink.press("begin-period"))
    })

    if corrected.status() == 200 {
      expect is_refused(began, "period_in_progress") and shows_clock(rink.look(), "stopped", 12_000)
    } else {
      expect is_refused(corrected, "wrong_period") and listed(rink).int_at("items.size") == 0
      expect rink.look().int_at("period.number") == 2
    }
  })
}

test "whatever fails while the clock is set, it jumps exactly if the jump is listed" {
  with_server(() => {
    rink = stopped_rink()
    stopped_at = rink.look().int_at("period.clock_ms")
    reply = simulate(() => rink.set_clock(1, 12_000))
    count = listed(rink).int_at("items.size")
    expect count <= 1
      and shows_clock(rink.look(), "stopped", if count == 1 { 12_000 } else { stopped_at })
    if reply.end is :status(200) { expect count == 1 }
  })
}

test "a game has room for 1,000 corrections, even if two are sent for its last place at once" {
  set_time_limit(2m)
  with_server(() => {
    rink = stopped_rink()
    for clock_ms in 1..1_000 { expect rink.set_clock(1, clock_ms).status() == 200 }
    replies = tasks.map_index(2, _ => rink.set_clock(1, 1_000))
    expect replies.count(reply => reply.status() == 200) == 1
    expect replies.any(reply => is_refused(reply, "too_many_corrections"))

    // The other refusals come first, and what wouldn't be listed is still accepted.
    expect is_refused(rink.set_clock(1, 1_200_001), "clock_out_of_range")
    expect is_refused(rink.set_clock(1, 0), "too_many_corrections")
    expect shows_clock(rink.look(), "stopped", 1_000)
    _ = rink.press("start-clock")
    move_clock(1s)
    expect rink.set_clock(1, 0).text_at("status") == "on_break"
    expect is_refused(rink.set_clock(1, 1), "too_many_corrections")

    var cursor = ""
    for first in 1..=1_000 by 200 {
      page = rink.ann.get("{rink.game}/clock-corrections?limit=200&from={cursor}")
      for i in 0..200 { expect page.int_at("items.{i}.to_ms") == first + i }
      expect (page.json_at("next") == "null") == (first == 801)
      if first < 801 { cursor = page.text_at("next") }
    }
  })
}
