import server/scenarios { anonymous }
import ./preset { Preset }
import ./samples { hockey, soccer }
import ./scenes {
  add_game, add_venue, as_display, confirmed, is_told, listen, open_rink, register_display,
  rink_with_both, with_server,
}

with scenarios

test "/board is only for displays, and /healthz is for anyone" {
  with_server(() => {
    (rink, _, _) = rink_with_both()
    expect rink.add_display().get("/board").status() == 200
    expect rink.ann.get("/board").status() == 401
    expect anonymous().get("/healthz").status() == 200
  })
}

test "every display is told of an edit as soon as it's saved" {
  with_server(() => {
    rink = open_rink(hockey)
    _ = rink.press("begin-period")
    displays = [rink.add_display(), rink.add_display()]
    streams = displays.map(display => listen(display))
    rink.save(soccer, confirmed)
    expect streams.all(live => is_told(live))
    for display in displays {
      shown = display.get("/board")
      expect shown.text_at("game.preset.rules.name") == "Hockey"
      expect shown.text_at("game.pending_preset.rules.name") == "Soccer"
    }
  })
}

test "a display is told when the period runs out, and not while the clock only ticks" {
  with_server(() => {
    rink = open_rink(Preset { ..hockey, period_seconds: 30 })
    _ = rink.press("begin-period")
    display = rink.add_display()
    live = listen(display)
    expect live.read_for(29s).is_empty()
    expect is_told(live, 2s)
    expect display.get("/board").text_at("game.status") == "on_break"
  })
}

test "an operator's screen is told of each step of a game" {
  with_server(() => {
    rink = open_rink(hockey)
    live = listen(rink.ann, "{rink.venue}/board/events")
    for button in ["begin-period", "stop-clock", "start-clock", "call-off"] {
      expect rink.press(button).status() == 200 and is_told(live)
    }

    expect rink.ann.delete(rink.game).status() == 204 and is_told(live)
    _ = add_game(rink.ann, rink.venue, rink.preset_id)
    expect is_told(live)
  })
}

test "a display hears nothing of another venue" {
  with_server(() => {
    rink = open_rink(hockey)
    other = as_display("gym", register_display(rink.ann, add_venue(rink.ann, "Gym")))
    expect other.stream("{rink.venue}/board/events").response.status() == 404
    live = listen(other)
    rink.save(soccer)
    expect live.read_for(5s).is_empty()
  })
}

test "revoking a key ends its stream" {
  with_server(() => {
    rink = open_rink(hockey)
    registered = register_display(rink.ann, rink.venue)
    live = listen(as_display("old", registered))
    _ = rink.ann.delete("{rink.venue}/displays/{registered.text_at("id")}")
    expect live.wait_for_close(2s) == 1000
  })
}
