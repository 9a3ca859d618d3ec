import json
import tasks
import server/scenarios { Reply, kill, move_clock, start }
import ./preset { Preset }
import ./samples { junior, senior }
import ./scenes {
  Rink, add_game, add_preset, add_venue, as_of, choice_of, confirmed, is_refused, is_told, listen,
  rink_with_both, sign_up, with_server,
}

with scenarios

const halves: Preset = Preset {
  name: "Halves",
  periods: 2,
  period_seconds: 1200,
  direction: :down,
  break_seconds: [600],
}

fn switch_to(rink: Rink, preset_id: Str, query: Str = "") -> Reply {
  rink.ann.put("{rink.game}/preset{query}", choice_of(preset_id))
}

fn shows_preset(game: Reply, preset_id: Str, version: Int, length_ms: Int) -> Bool {
  game.text_at("preset.id") == preset_id
    and game.int_at("preset.version") == version
    and game.int_at("period.length_ms") == length_ms
}

test "a switch before the first period takes effect at once, and displays are told" {
  with_server(() => {
    (rink, _, junior_id) = rink_with_both()
    library = rink.ann.get("{rink.venue}/presets").body
    live = listen(rink.add_display())
    switched = switch_to(rink, junior_id)
    expect switched.status() == 200 and "{rink.venue}/games/{switched.text_at("id")}" == rink.game
    expect switched.text_at("status") == "not_started"
      and shows_preset(switched, junior_id, 1, 900_000)
    expect switched.int_at("period.clock_ms") == 0 and is_told(live)

    board = rink.add_display().get("/board")
    for field in ["id", "status", "period", "preset", "pending_preset"] {
      expect board.json_at("game.{field}") == switched.json_at(field)
    }

    expect rink.ann.get("{rink.venue}/presets").body == library
  })
}

test "a game that's switched in a break keeps its score, its periods and its corrections" {
  with_server(() => {
    (rink, _, junior_id) = rink_with_both()
    rink.save(Preset { ..junior, name: "Under 14s" }, id: junior_id)
    _ = rink.press("begin-period")
    _ = rink.correct(2, 1)
    ended = rink.set_clock(1, 0)
    move_clock(100s)

    switched = switch_to(rink, junior_id, confirmed)
    expect switched.text_at("status") == "on_break" and switched.int_at("period.number") == 2
    expect switched.json_at("score") == `{"home":2,"away":1}`
    expect shows_preset(switched, junior_id, 2, 900_000)

    // A scene's calls take a few simulated milliseconds each, so this is just under 200 seconds.
    expect switched.int_at("break_left_ms") == (300s - (as_of(switched) - as_of(ended))).ms()
    expect rink.ann.get("{rink.game}/clock-corrections").int_at("items.size") == 1

    for number in [2, 3] {
      expect rink.press("begin-period").int_at("period.number") == number
      if number == 3 { _ = rink.score("away") }
      move_clock(899s)
      expect rink.look().text_at("status") == "running"
      move_clock(1s)
    }

    result = rink.look()
    expect result.text_at("status") == "finished"
    expect result.json_at("score") == `{"home":2,"away":2}`
  })
}

test "edits of the new preset reach the game, and those of the old one don't" {
  with_server(() => {
    (rink, senior_id, junior_id) = rink_with_both()
    rink.play_periods(1)
    _ = switch_to(rink, junior_id, confirmed)
    rink.save(Preset { ..senior, period_seconds: 600 }, id: senior_id)
    expect shows_preset(rink.look(), junior_id, 1, 900_000)
    rink.save(Preset { ..junior, period_seconds: 840 }, id: junior_id)
    expect shows_preset(rink.look(), junior_id, 2, 840_000)
    expect rink.ann.delete("{rink.venue}/presets/{junior_id}").status() == 204
    expect shows_preset(rink.press("begin-period"), junior_id, 2, 840_000)
    expect switch_to(rink, junior_id).status() == 404
  })
}

test "naming the same preset changes nothing, and switching back gets its latest version" {
  with_server(() => {
    (rink, senior_id, junior_id) = rink_with_both()
    live = listen(rink.add_display())
    expect shows_preset(switch_to(rink, senior_id), senior_id, 1, 1_200_000)
    expect live.read_for(2s).is_empty()

    _ = switch_to(rink, junior_id)
    rink.save(Preset { ..senior, period_seconds: 600 }, id: senior_id)
    expect shows_preset(switch_to(rink, senior_id), senior_id, 2, 600_000)
    kill()
    start([])
    expect shows_preset(rink.look(), senior_id, 2, 600_000)
  })
}

test "only a venue's operators can switch its game, and only to a preset in its library" {
  with_server(() => {
    (rink, senior_id, junior_id) = rink_with_both()
    path = "{rink.game}/preset"
    for bad in ["\{}", `{"preset_id":null}`, `{"preset_id":1}`] {
      expect rink.ann.put(path, bad).status() == 400
    }

    deleted = add_preset(rink.ann, rink.venue, junior)
    _ = rink.ann.delete("{rink.venue}/presets/{deleted}")
    elsewhere = add_preset(rink.ann, add_venue(rink.ann, "Pool"), junior)
    for id in [deleted, elsewhere] { expect switch_to(rink, id).status() == 404 }

    bo = sign_up("bo")
    _ = add_venue(bo, "Gym")
    expect rink.add_display().put(path, choice_of(junior_id)).status() == 401
    expect bo.put(path, choice_of(junior_id)).status() == 404
    expect shows_preset(rink.look(), senior_id, 1, 1_200_000)
  })
}

test "a game that's over or replaced can't be switched" {
  with_server(() => {
    (rink, senior_id, junior_id) = rink_with_both()
    named = each(junior_id, senior_id)
    rink.play_periods(1)
    _ = rink.score("home")
    rink.play_periods(2)
    expect is_refused(switch_to(rink, named), "game_over")

    second = Rink { ..rink, game: add_game(rink.ann, rink.venue, senior_id) }
    _ = second.press("call-off")
    expect is_refused(switch_to(second, named), "game_over")
    expect is_refused(switch_to(rink, named), "not_the_current_game")
    for over in [rink, second] {
      expect switch_to(over, "no-such-preset").status() == 404
      expect over.look().text_at("preset.id") == senior_id
    }
  })
}

test "a switch during a period waits for the break, even through a restart" {
  with_server(() => {
    (rink, senior_id, junior_id) = rink_with_both()
    _ = rink.press("begin-period")
    move_clock(1000s)
    stopped = rink.press("stop-clock")
    switched = switch_to(rink, junior_id, confirmed)
    for field in ["status", "period", "preset"] {
      expect switched.json_at(field) == stopped.json_at(field)
    }

    expect switched.text_at("pending_preset.id") == junior_id
    rink.save(Preset { ..junior, period_seconds: 840 }, id: junior_id)

    // This would cut the game short if it still reached it.
    rink.save(Preset { ..senior, periods: 1, break_seconds: [] }, id: senior_id)
    kill()
    start([])
    expect shows_preset(rink.look(), senior_id, 1, 1_200_000)
    expect rink.look().int_at("pending_preset.rules.period_seconds") == 840

    at_break = rink.set_clock(1, 0)
    expect shows_preset(at_break, junior_id, 2, 840_000)
      and at_break.int_at("break_left_ms") == 300_000
  })
}

test "switching back within the period leaves nothing waiting, unless its preset was edited" {
  with_server(() => {
    (rink, senior_id, junior_id) = rink_with_both()
    _ = rink.press("begin-period")
    _ = switch_to(rink, junior_id, confirmed)
    expect switch_to(rink, senior_id).json_at("pending_preset") == "null"

    _ = switch_to(rink, junior_id, confirmed)
    rink.save(Preset { ..senior, period_seconds: 600 }, id: senior_id)
    back = switch_to(rink, senior_id)
    expect shows_preset(back, senior_id, 1, 1_200_000)
    expect back.text_at("pending_preset.id") == senior_id
    expect back.int_at("pending_preset.version") == 2
  })
}

test "a game that's called off, or finishes, before a switch takes effect shows its old preset" {
  with_server(() => {
    (rink, senior_id, junior_id) = rink_with_both()
    rink.play_periods(3)
    began = rink.press("begin-period")
    expect switch_to(rink, junior_id).status() == 200
    over = each(rink.press("call-off"), rink.score("home"))
    expect over.text_at("preset.id") == senior_id and over.json_at("pending_preset") == "null"
    expect rink.look().json_at("preset") == began.json_at("preset")
  })
}

test "a game that's switched in a break and then called off shows its new preset" {
  with_server(() => {
    (rink, _, junior_id) = rink_with_both()
    rink.play_periods(1)
    expect switch_to(rink, junior_id, confirmed).status() == 200
    over = rink.press("call-off")
    expect over.text_at("status") == "called_off"
    expect over.text_at("preset.id") == junior_id and over.int_at("preset.version") == 1
    for field in ["period", "break_left_ms", "pending_preset", "deciding_preset"] {
      expect over.json_at(field) == "null"
    }
  })
}

test "a period that's reopened after a switch has the preset that it began with" {
  with_server(() => {
    (rink, senior_id, junior_id) = rink_with_both()
    rink.play_periods(1)
    _ = switch_to(rink, junior_id, confirmed)
    reopened = rink.set_clock(1, 1_000_000)
    expect shows_preset(reopened, senior_id, 1, 1_200_000)
    expect reopened.int_at("period.clock_ms") == 1_000_000
    expect reopened.text_at("pending_preset.id") == junior_id
    expect shows_preset(rink.set_clock(1, 0), junior_id, 1, 900_000)
  })
}

test "naming a reopened game's own preset doesn't fetch an edit that it missed" {
  with_server(() => {
    (rink, senior_id, _) = rink_with_both()
    rink.play_periods(3)
    _ = rink.score("home")
    rink.save(junior, id: senior_id)
    _ = rink.set_clock(3, 4000)
    same = switch_to(rink, senior_id)
    expect shows_preset(same, senior_id, 1, 1_200_000) and same.json_at("pending_preset") == "null"
  })
}

test "a switch that would end the game changes nothing until it's confirmed" {
  with_server(() => {
    (rink, senior_id, _) = rink_with_both()
    short_id = add_preset(rink.ann, rink.venue, Preset { ..junior, periods: 1, break_seconds: [] })
    _ = rink.press("begin-period")
    _ = rink.set_clock(1, 0)
    live = listen(rink.add_display())
    for query in ["", "?cut_game_short=false"] {
      expect is_refused(switch_to(rink, short_id, query), "cuts_game_short")
    }

    expect switch_to(rink, short_id, "?cut_game_short=yes").status() == 400
    expect shows_preset(rink.look(), senior_id, 1, 1_200_000) and live.read_for(2s).is_empty()

    finished = switch_to(rink, short_id, confirmed)
    expect finished.text_at("status") == "finished"
      and shows_preset(finished, senior_id, 1, 1_200_000)
  })
}

test "in the last period, a switch that takes away the overtime needs confirming" {
  with_server(() => {
    (rink, _, junior_id) = rink_with_both()
    rink.play_periods(2)
    _ = rink.press("begin-period")
    expect is_refused(switch_to(rink, junior_id), "cuts_game_short")
    expect switch_to(rink, junior_id, confirmed).text_at("status") == "running"
    move_clock(20m)
    expect rink.look().text_at("status") == "finished"
  })
}

test "a switch or an edit that takes away a later period or the overtime needs confirming" {
  with_server(() => {
    (rink, senior_id, junior_id) = rink_with_both()
    halves_id = add_preset(rink.ann, rink.venue, halves)
    rink.play_periods(1)
    for id in [halves_id, junior_id] { expect is_refused(switch_to(rink, id), "cuts_game_short") }
    two_periods = Preset { ..senior, periods: 2, break_seconds: [600] }
    expect is_refused(rink.try_saving(two_periods), "cuts_game_short")
    expect rink.ann.get("{rink.venue}/presets/{senior_id}").int_at("version") == 1
    expect shows_preset(rink.look(), senior_id, 1, 1_200_000)

    switched = switch_to(rink, halves_id, confirmed)
    expect switched.text_at("status") == "on_break" and switched.int_at("period.number") == 2
    expect shows_preset(switched, halves_id, 1, 1_200_000)
    expect shows_preset(switch_to(rink, senior_id), senior_id, 1, 1_200_000)
  })
}

test "cutting a game short is judged by its newest rules, from its first period until overtime" {
  with_server(() => {
    (rink, senior_id, _) = rink_with_both()
    halves_id = add_preset(rink.ann, rink.venue, halves)
    for id in [halves_id, senior_id] { expect shows_preset(switch_to(rink, id), id, 1, 1_200_000) }

    _ = rink.press("begin-period")
    four_periods = Preset { ..senior, periods: 4, break_seconds: [600, 600, 600] }
    rink.save(four_periods)
    expect rink.look().int_at("pending_preset.rules.periods") == 4
    expect is_refused(rink.try_saving(senior), "cuts_game_short")
    rink.save(Preset { ..four_periods, period_seconds: 600 })

    move_clock(1h)
    rink.play_periods(3)
    expect rink.press("begin-period").json_at("period.is_overtime") == "true"
    expect switch_to(rink, halves_id).status() == 200
  })
}

fn is_decided_by(game: Reply, preset_id: Str, version: Int) -> Bool {
  game.text_at("status") == "finished"
    and game.text_at("deciding_preset.id") == preset_id
    and game.int_at("deciding_preset.version") == version
}

test "a draw shows the preset that gave it no overtime, for as long as it's finished" {
  with_server(() => {
    (rink, senior_id, junior_id) = rink_with_both()
    display = rink.add_display()
    rink.play_periods(2)
    _ = rink.press("begin-period")
    _ = rink.score("home")
    expect switch_to(rink, junior_id, confirmed).json_at("deciding_preset") == "null"
    _ = rink.set_clock(3, 0)
    drawn = rink.correct(1, 1)
    expect is_decided_by(drawn, junior_id, 1) and shows_preset(drawn, senior_id, 1, 1_200_000)
    expect drawn.json_at("pending_preset") == "null"
    expect drawn.json_at("deciding_preset.rules") == json.encode(junior)

    board = display.get("/board")
    for field in ["status", "preset", "pending_preset", "deciding_preset"] {
      expect board.json_at("game.{field}") == drawn.json_at(field)
    }

    rink.save(senior, id: junior_id)
    expect rink.look().json_at("deciding_preset") == drawn.json_at("deciding_preset")
    expect rink.set_clock(3, 12_000).json_at("deciding_preset") == "null"
  })
}

test "only a game that finished with no overtime played has a deciding preset" {
  with_server(() => {
    (first, senior_id, _) = rink_with_both()
    expect first.look().json_at("deciding_preset") == "null"
    first.play_periods(2)
    _ = first.score("home")
    first.play_periods(1)
    expect is_decided_by(first.look(), senior_id, 1)
    expect first.look().json_at("deciding_preset") == first.look().json_at("preset")

    second = Rink { ..first, game: add_game(first.ann, first.venue, senior_id) }
    second.play_periods(3)
    expect second.look().json_at("deciding_preset") == "null"
    _ = second.press("begin-period")
    won = second.score("home")
    expect won.text_at("status") == "finished" and won.json_at("deciding_preset") == "null"

    third = Rink { ..first, game: add_game(first.ann, first.venue, senior_id) }
    third.play_periods(1)
    expect third.press("call-off").json_at("deciding_preset") == "null"

    fourth = Rink { ..first, game: add_game(first.ann, first.venue, senior_id) }
    fourth.play_periods(2)
    _ = fourth.score("home")
    fourth.save(Preset { ..senior, periods: 2, break_seconds: [600] }, confirmed)
    expect is_decided_by(fourth.look(), senior_id, 2)
    expect shows_preset(fourth.look(), senior_id, 1, 1_200_000)

    listed = first.ann.get("{first.venue}/games")
    expect listed.int_at("items.0.deciding_preset.version") == 2
    expect listed.int_at("items.3.deciding_preset.version") == 1
  })
}

test "when a switch, an edit and a period's start arrive together, none of them is lost" {
  with_server(() => {
    (rink, _, junior_id) = rink_with_both()
    (began, _, _) = simulate(only: [], () => {
      tasks.all(
        () => rink.press("begin-period"),
        () => switch_to(rink, junior_id, confirmed),
        () => rink.save(Preset { ..junior, period_seconds: 840 }, id: junior_id),
      )
    })

    expect rink.look().json_at("preset") == began.json_at("preset")
    move_clock(1h)
    expect shows_preset(rink.look(), junior_id, 2, 840_000)
  })
}

test "whatever fails during a switch, the game has one preset or the other, and keeps its score" {
  with_server(() => {
    (rink, senior_id, junior_id) = rink_with_both()
    rink.play_periods(1)
    _ = rink.correct(2, 1)
    reply = simulate(() => switch_to(rink, junior_id, confirmed))
    shown = rink.look()
    expect shown.json_at("score") == `{"home":2,"away":1}`
    expect shows_preset(shown, junior_id, 1, 900_000)
      or (reply.end is not :status(200) and shows_preset(shown, senior_id, 1, 1_200_000))
  })
}
