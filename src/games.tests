import tasks
import server/scenarios { kill, move_clock, start }
import ./preset { Overtime, Preset }
import ./samples { hockey, senior, soccer }
import ./scenes {
  Rink, add_game, add_operator, add_preset, as_display, as_of, confirmed, is_refused, is_told,
  listen, log_in, open_rink, post_game, register_display, rink_with_both, sign_up, with_server,
}

with scenarios

// A scene's calls take a few simulated milliseconds each, so this rounds to the nearest second.
fn seconds_at(reply: scenarios.Reply, field: Str) -> Int { (reply.int_at(field) + 500) / 1000 }

test "a hockey game goes through its breaks to sudden death" {
  with_server(() => {
    rink = open_rink(hockey)
    expect rink.look().text_at("status") == "not_started"
    expect rink.press("begin-period").int_at("period.clock_ms") == 1_200_000

    move_clock(5m)
    stopped = rink.press("stop-clock")
    expect stopped.text_at("status") == "stopped" and seconds_at(stopped, "period.clock_ms") == 900
    move_clock(1h)
    resumed = rink.press("start-clock")
    expect resumed.text_at("status") == "running"
      and resumed.json_at("period") == stopped.json_at("period")

    for (clock, next, break_left) in [(15m, "2", 590), (20m, "3", 890), (20m, "null", 50)] {
      move_clock(clock + 10s)
      shown = rink.look()
      expect shown.text_at("status") == "on_break" and shown.json_at("period.number") == next
      expect seconds_at(shown, "break_left_ms") == break_left
      move_clock(1h)
      expect rink.look().int_at("break_left_ms") == 0
      _ = rink.press("begin-period")
    }

    expect rink.look().json_at("period.is_overtime") == "true"
    result = rink.score("away")
    expect result.text_at("status") == "finished"
      and result.json_at("score") == `{"home":0,"away":1}`
    late = rink.score("home")
    expect late.status() == 409 and late.contains("game_over")
  })
}

test "the clock runs on while the server is down" {
  with_server(() => {
    rink = open_rink(soccer)
    began = rink.press("begin-period")
    kill()
    move_clock(10m)
    start([])
    shown = rink.look()
    passed = as_of(shown) - as_of(began)
    expect passed >= 10m and shown.int_at("period.clock_ms") == passed.ms()
  })
}

test "a game has to be over before it's replaced or deleted" {
  with_server(() => {
    rink = open_rink(soccer)
    expect post_game(rink.ann, rink.venue, rink.preset_id).contains("game_not_over")
    expect rink.ann.delete(rink.game).contains("game_not_over")

    rink.play_periods(2)
    second = add_game(rink.ann, rink.venue, rink.preset_id)
    expect rink.press("call-off").contains("not_the_current_game")
    expect rink.ann.get("{rink.venue}/games").text_at("items.1.status") == "finished"
    move_clock(-1h)
    expect rink.look().text_at("status") == "finished"

    expect rink.ann.post("{second}/call-off", "").text_at("status") == "called_off"
    for game in [second, rink.game] { expect rink.ann.delete(game).status() == 204 }
    expect post_game(rink.ann, rink.venue, rink.preset_id).status() == 201
  })
}

test "deleting the current game empties the board, and the one before it stays replaced" {
  with_server(() => {
    (rink, senior_id, _) = rink_with_both()
    rink.play_periods(1)
    _ = rink.score("home")
    rink.play_periods(2)
    second = Rink { ..rink, game: add_game(rink.ann, rink.venue, senior_id) }
    _ = second.press("call-off")
    expect rink.ann.delete(second.game).status() == 204
    expect rink.ann.get("{rink.venue}/board").json_at("game") == "null"

    listed = rink.ann.get("{rink.venue}/games")
    expect listed.int_at("items.size") == 1
    expect "{rink.venue}/games/{listed.text_at("items.0.id")}" == rink.game
    expect listed.text_at("items.0.status") == "finished"
    expect listed.json_at("items.0.score") == `{"home":1,"away":0}`
    expect is_refused(rink.correct(1, 1), "not_the_current_game")
  })
}

test "when both sides' scores arrive together in sudden death, only one counts" {
  with_server(() => {
    rink = open_rink(hockey)
    rink.play_periods(3)
    _ = rink.press("begin-period")
    statuses =
      simulate(only: [], () => tasks.map_index(2, i => rink.score(Side.all[i].name).status()))
    expect statuses.sorted() == [200, 409]
    expect rink.look().int_at("score.home") + rink.look().int_at("score.away") == 1
  })
}

const short_hockey: Preset = Preset { ..hockey, period_seconds: 60, direction: :up }

test "an edit waits for the break, even while the clock is stopped" {
  with_server(() => {
    rink = open_rink(hockey)
    _ = rink.press("begin-period")
    move_clock(5m)
    stopped = rink.press("stop-clock")
    rink.save(soccer, confirmed)
    rink.save(short_hockey)

    shown = rink.look()
    for field in ["status", "period", "preset"] {
      expect shown.json_at(field) == stopped.json_at(field)
    }

    expect shown.json_at("pending_preset.rules") == json.encode(short_hockey)

    _ = rink.press("start-clock")
    move_clock(15m)
    at_break = rink.look()
    expect at_break.int_at("preset.version") == 3 and at_break.json_at("pending_preset") == "null"
    expect rink.press("begin-period").json_at("period")
      == `{"number":2,"is_overtime":false,"clock_ms":0,"length_ms":60000}`
  })
}

test "an edit before the game or during a break takes effect at once" {
  with_server(() => {
    rink = open_rink(hockey)
    rink.play_periods(each(0, 1))
    rink.save(short_hockey)
    expect rink.look().int_at("period.length_ms") == 60_000
  })
}

const one_period: Preset = Preset { ..hockey, periods: 1, break_seconds: [] }
const two_periods: Preset = Preset { ..hockey, periods: 2, break_seconds: [600] }
const no_overtime: Preset = Preset { ..hockey, overtime: none }

fn is_cutting_short(reply: scenarios.Reply) -> Bool { is_refused(reply, "cuts_game_short") }

test "an edit that would end the game changes nothing until it's confirmed" {
  with_server(() => {
    rink = open_rink(hockey)
    rink.play_periods(1)
    _ = rink.score("home")
    for query in ["", "?cut_game_short=false"] {
      expect is_cutting_short(rink.try_saving(one_period, query))
    }

    expect rink.ann.get("{rink.venue}/presets/{rink.preset_id}").int_at("version") == 1
    shown = rink.look()
    expect shown.text_at("status") == "on_break" and shown.int_at("period.number") == 2
    expect shown.json_at("preset.rules") == json.encode(hockey)

    expect rink.try_saving(two_periods, confirmed).int_at("version") == 2
    for value in ["yes", "1", "0", "on", "TRUE", ""] {
      for preset in [one_period, hockey] {
        expect rink.try_saving(preset, "?cut_game_short={value}").status() == 400
      }
    }

    expect rink.try_saving(one_period, confirmed).int_at("version") == 3
    expect rink.look().text_at("status") == "finished"
  })
}

test "only the venue's operators can cut its game short, or learn that an edit would" {
  with_server(() => {
    rink = open_rink(hockey)
    (display, bo) = (rink.add_display(), sign_up("bo"))
    rink.play_periods(1)
    path = "{rink.venue}/presets/{rink.preset_id}{each("", "?cut_game_short=true")}"
    expect bo.put(path, json.encode(one_period)).status() == 404
    expect display.put(path, json.encode(one_period)).status() == 401
    expect rink.look().int_at("preset.version") == 1
  })
}

test "with a period still to begin, removing it or the overtime needs confirming" {
  with_server(() => {
    rink = open_rink(hockey)
    rink.play_periods(1)
    _ = rink.press("begin-period")
    expect is_cutting_short(rink.try_saving(two_periods))
    expect is_cutting_short(rink.try_saving(no_overtime, each("", "?cut_game_short=false")))
    rink.save(no_overtime, confirmed)
    expect rink.look().json_at("pending_preset.rules") == json.encode(no_overtime)
  })
}

test "in the last period, removing the overtime needs confirming even if a period is added" {
  with_server(() => {
    rink = open_rink(hockey)
    rink.play_periods(2)
    _ = rink.press("begin-period")
    _ = rink.correct(5, 0)
    four_periods = Preset { ..hockey, periods: 4, break_seconds: [600, 900, 600] }
    expect is_cutting_short(rink.try_saving(no_overtime))
    expect is_cutting_short(rink.try_saving(Preset { ..four_periods, overtime: none }))
    rink.save(four_periods, each("", "?cut_game_short=false", confirmed))
  })
}

test "an edit needs no confirming unless its own game is in regulation" {
  with_server(() => {
    shortest = Preset { ..one_period, overtime: none }
    var rink = open_rink(hockey)
    match each("not started", "in overtime", "finished", "called off", "by another preset") {
      "not started" => {}
      "in overtime" => {
        rink.play_periods(3)
        expect rink.press("begin-period").json_at("period.is_overtime") == "true"
      }
      "finished" => rink.play_periods(4)
      "called off" => {
        rink.play_periods(1)
        _ = rink.press("call-off")
      }
      else => {
        rink.play_periods(1)
        rink.preset_id = add_preset(rink.ann, rink.venue, hockey)
      }
    }

    rink.save(shortest)
  })
}

test "an edit that's saved as a period begins is judged by the period that it finds" {
  with_server(() => {
    rink = open_rink(hockey)
    (began, edited) = simulate(only: [], () => {
      tasks.all(() => rink.press("begin-period"), () => rink.try_saving(two_periods))
    })

    if began.int_at("preset.version") == 1 {
      expect is_cutting_short(edited) and rink.look().json_at("pending_preset") == "null"
    } else {
      expect edited.status() == 200
    }
  })
}

test "a game that's called off keeps its rules when its preset is edited afterward" {
  with_server(() => {
    rink = open_rink(hockey)
    rink.play_periods(each(0, 1))
    expect rink.press("call-off").status() == 200
    rink.save(soccer)
    expect rink.look().json_at("preset.rules") == json.encode(hockey)
  })
}

test "an edit that's waiting for the break doesn't take effect if the game is called off" {
  with_server(() => {
    rink = open_rink(hockey)
    began = rink.press("begin-period")
    rink.save(soccer, confirmed)
    expect rink.press("call-off").json_at("preset") == began.json_at("preset")
    expect rink.look().json_at("preset") == began.json_at("preset")

    // The next game gets it.
    next = post_game(rink.ann, rink.venue, rink.preset_id)
    expect next.json_at("preset.rules") == json.encode(soccer)
  })
}

test "a game isn't changed by another preset's edit, or by the deletion of its own" {
  with_server(() => {
    rink = open_rink(hockey)
    other = add_preset(rink.ann, rink.venue, soccer)
    rink.save(short_hockey, id: other)
    expect rink.ann.delete("{rink.venue}/presets/{rink.preset_id}").status() == 204
    expect rink.press("begin-period").json_at("preset.rules") == json.encode(hockey)
  })
}

test "a period that begins as an edit is saved has one version, and the edit isn't lost" {
  with_server(() => {
    rink = open_rink(hockey)
    (began, _) = simulate(only: [], () => {
      tasks.all(() => rink.press("begin-period"), () => rink.save(short_hockey))
    })

    expect rink.look().json_at("preset") == began.json_at("preset")
    move_clock(1h)
    expect rink.look().int_at("preset.version") == 2
  })
}

test "whatever fails while an edit is saved, the game gets it exactly if the library does" {
  with_server(() => {
    rink = open_rink(hockey)
    reply = simulate(() => rink.try_saving(short_hockey))
    in_library = rink.ann.get("{rink.venue}/presets/{rink.preset_id}")
    expect rink.look().json_at("preset") == in_library.body
    if reply.end is :status(200) { expect in_library.int_at("version") == 2 }
  })
}

test "an equalizer on the final horn is entered as a correction, and leads to overtime" {
  with_server(() => {
    rink = open_rink(hockey)
    rink.play_periods(2)
    _ = rink.score("home")
    rink.play_periods(1)
    expect rink.look().text_at("status") == "finished"
    expect rink.ann.put("{rink.game}/score", `{"away":1}`).status() == 400

    corrected = rink.ann.put("{rink.game}/score", `{"home":1,"away":1}`)
    expect corrected.text_at("status") == "on_break"
    expect corrected.json_at("period.is_overtime") == "true"
  })
}

test "a point in the break before overtime ends the game, until it's corrected to level" {
  with_server(() => {
    (rink, senior_id, _) = rink_with_both()
    rink.play_periods(3)
    won = rink.score("away")
    expect won.status() == 200 and won.text_at("status") == "finished"
    expect won.json_at("score") == `{"home":0,"away":1}` and won.int_at("period.number") == 3
    expect won.text_at("deciding_preset.id") == senior_id
    expect won.int_at("deciding_preset.version") == 1
    expect is_refused(rink.score("home"), "game_over")

    level = correct_from(rink, Score { away: 1 }, Score { home: 1, away: 1 })
    expect level.text_at("status") == "on_break" and level.json_at("period.is_overtime") == "true"
    expect level.json_at("deciding_preset") == "null"
  })
}

// Regulation has ended 2-2, and sudden death has been on for 40 seconds.
fn rink_in_overtime() -> Rink {
  rink = open_rink(hockey)
  rink.play_periods(3)
  _ = rink.correct(2, 2)
  expect rink.press("begin-period").json_at("period.is_overtime") == "true"
  move_clock(40s)
  rink
}

test "when a sudden-death goal is disallowed, the overtime goes on from where it stopped" {
  with_server(() => {
    rink = rink_in_overtime()
    won = rink.score("home")
    expect won.text_at("status") == "finished" and seconds_at(won, "period.clock_ms") == 260

    move_clock(10m)
    live = listen(as_display("rink", register_display(log_in("ann"), rink.venue)))
    resumed = rink.correct(2, 2)
    expect resumed.text_at("status") == "stopped"
    expect resumed.json_at("period") == won.json_at("period")
    expect is_told(live)

    expect rink.press("start-clock").text_at("status") == "running"
    move_clock(60s)
    result = rink.score("away")
    expect result.text_at("status") == "finished" and seconds_at(result, "period.clock_ms") == 200
    expect result.json_at("score") == `{"home":2,"away":3}`
  })
}

test "an overtime resumes without an edit that was saved while the game was finished" {
  with_server(() => {
    rink = rink_in_overtime()
    _ = rink.score("home")
    expect rink.correct(2, 3).text_at("status") == "finished"
    overtime = Overtime { seconds: 600, break_seconds: 60, sudden_death: true }
    rink.save(Preset { ..hockey, overtime })

    resumed = rink.correct(2, 2)
    expect resumed.text_at("status") == "stopped" and resumed.int_at("period.length_ms") == 300_000
    expect seconds_at(resumed, "period.clock_ms") == 260
    expect resumed.int_at("preset.version") == 1 and resumed.json_at("pending_preset") == "null"
  })
}

test "an edit that was waiting when sudden death ended is waiting again once it resumes" {
  with_server(() => {
    (rink, _, _) = rink_with_both()
    rink.play_periods(3)
    _ = rink.press("begin-period")
    edited = rink.try_saving(Preset { ..senior, overtime: none })
    expect edited.status() == 200 and edited.int_at("version") == 2

    won = rink.score("home")
    expect won.text_at("status") == "finished"
    expect won.json_at("pending_preset") == "null" and won.json_at("deciding_preset") == "null"
    expect rink.try_saving(senior).int_at("version") == 3

    resumed = rink.correct(0, 0)
    expect resumed.text_at("status") == "stopped"
    expect resumed.json_at("period.is_overtime") == "true"
    expect resumed.int_at("preset.version") == 1 and resumed.int_at("pending_preset.version") == 2
  })
}

test "an overtime that ran out stays finished, however its score is corrected" {
  with_server(() => {
    rink = rink_in_overtime()
    move_clock(260s)
    for home in [3, 2] {
      corrected = rink.correct(home, 2)
      expect corrected.text_at("status") == "finished" and corrected.int_at("period.clock_ms") == 0
    }
  })
}

test "a game is either resumed or replaced, even if both are asked for at once" {
  with_server(() => {
    rink = rink_in_overtime()
    _ = rink.score("home")
    (corrected, next) = simulate(only: [], () => {
      tasks.all(() => rink.correct(2, 2), () => post_game(rink.ann, rink.venue, rink.preset_id))
    })

    if next.status() == 201 {
      expect corrected.contains("not_the_current_game")
      expect rink.look().text_at("status") == "finished"
    } else {
      expect next.contains("game_not_over") and rink.look().text_at("status") == "stopped"
    }
  })
}

test "the points and the correction that are sent reach the side that they name" {
  with_server(() => {
    rink = open_rink(soccer)
    _ = rink.press("begin-period")
    for (sent, score) in [
      (`{"side":"home","points":3}`, `{"home":3,"away":0}`),
      (`{"side":"away","points":2}`, `{"home":3,"away":2}`),
      (`{"side":"away"}`, `{"home":3,"away":3}`),
    ] {
      expect rink.ann.post("{rink.game}/points", sent).json_at("score") == score
    }

    for bad in [`{"side":"home","points":0}`, `{"side":"home","points":-1}`, `{"points":1}`] {
      expect rink.ann.post("{rink.game}/points", bad).status() == 400
    }

    corrected = `{"home":1,"away":4}`
    expect rink.ann.put("{rink.game}/score", corrected).status() == 200
    expect rink.add_display().get("/board").json_at("game.score") == corrected
  })
}

test "a side with the highest score can't add to it, but the other side can score" {
  with_server(() => {
    (rink, _, _) = rink_with_both()
    _ = rink.press("begin-period")
    expect rink.correct(1_000_000, 0).status() == 200
    expect is_refused(rink.score("home"), "score_too_high")
    scored = rink.score("away")
    expect scored.status() == 200 and scored.json_at("score") == `{"home":1000000,"away":1}`
  })
}

test "points that are sent twice with one key count once, even at once or after a crash" {
  with_server(() => {
    rink = open_rink(soccer)
    _ = rink.press("begin-period")
    goal = rink.ann.with_header("idempotency-key", "the-first-goal")
      .new_request("POST", "{rink.game}/points", `{"side":"home"}`)
    _ = simulate(() => tasks.map_index(2, _ => goal.send()))
    expect goal.send().int_at("score.home") == 1
    expect rink.look().int_at("score.home") == 1
  })
}

fn correct_from(rink: Rink, seen: Score, to: Score) -> scenarios.Reply {
  body = json.object()
    .put("home", to.home)
    .put("away", to.away)
    .object("from", json.object().put("home", seen.home).put("away", seen.away))
  rink.ann.put("{rink.game}/score", body.finish())
}

// Period 1 is on, it's 2-0, and Bob is an operator too.
fn rink_with_bob() -> (Rink, scenarios.TestClient) {
  (rink, bob) = (open_rink(hockey), sign_up("bob"))
  _ = add_operator(rink.ann, rink.venue, "bob")
  _ = rink.press("begin-period")
  _ = rink.correct(2, 0)
  (rink, bob)
}

test "a correction from a score that has since moved changes nothing" {
  with_server(() => {
    (rink, bob) = rink_with_bob()
    expect bob.post("{rink.game}/points", `{"side":"away"}`).status() == 200
    live = listen(rink.add_display())
    expect is_refused(correct_from(rink, Score { home: 2 }, Score { home: 1 }), "score_changed")
    expect rink.look().json_at("score") == `{"home":2,"away":1}` and live.read_for(2s).is_empty()

    corrected = correct_from(rink, Score { home: 2, away: 1 }, Score { home: 1, away: 1 })
    expect corrected.status() == 200 and corrected.json_at("score") == `{"home":1,"away":1}`
    expect rink.correct(5, 5).status() == 200
    for bad in [
      `{"home":5}`,
      `{"away":5}`,
      `{}`,
      `null`,
      `"5-5"`,
      `{"home":5,"away":null}`,
      `{"home":5,"away":-1}`,
      `{"home":5,"away":1000001}`,
    ] {
      expect rink.ann.put("{rink.game}/score", `{"home":0,"away":0,"from":` + bad + "}").status()
        == 400
    }

    expect rink.look().json_at("score") == `{"home":5,"away":5}`
  })
}

test "a correction from a score that has moved and come back is accepted" {
  with_server(() => {
    (rink, _, _) = rink_with_both()
    _ = rink.press("begin-period")
    _ = rink.correct(2, 0)
    expect rink.score("away").status() == 200 and rink.correct(2, 0).status() == 200
    corrected = correct_from(rink, Score { home: 2 }, Score { home: 1 })
    expect corrected.status() == 200 and corrected.json_at("score") == `{"home":1,"away":0}`
  })
}

test "a finished game's score is checked too, but a correction's other refusals come first" {
  with_server(() => {
    rink = open_rink(hockey)
    wrong = Score { home: 9, away: 9 }
    expect is_refused(correct_from(rink, wrong, Score {}), "not_started")
    rink.play_periods(3)
    _ = rink.press("begin-period")
    _ = rink.score("home")
    expect is_refused(correct_from(rink, Score { away: 1 }, Score {}), "score_changed")
    shown = rink.look()
    expect shown.text_at("status") == "finished" and shown.json_at("score") == `{"home":1,"away":0}`

    resumed = correct_from(rink, Score { home: 1 }, Score {})
    expect resumed.status() == 200 and resumed.text_at("status") == "stopped"
    _ = rink.press("call-off")
    expect is_refused(correct_from(rink, wrong, Score {}), "game_over")
    _ = add_game(rink.ann, rink.venue, rink.preset_id)
    expect is_refused(correct_from(rink, wrong, Score {}), "not_the_current_game")
  })
}

test "a point that arrives together with a correction from the old score isn't lost" {
  with_server(() => {
    (rink, bob) = rink_with_bob()
    (corrected, scored) = simulate(only: [], () => {
      tasks.all(
        () => correct_from(rink, Score { home: 2 }, Score { home: 1 }),
        () => bob.post("{rink.game}/points", `{"side":"away"}`),
      )
    })

    expect scored.status() == 200
    if corrected.status() == 200 {
      expect rink.look().json_at("score") == `{"home":1,"away":1}`
    } else {
      expect is_refused(corrected, "score_changed")
      expect rink.look().json_at("score") == `{"home":2,"away":1}`
    }
  })
}
