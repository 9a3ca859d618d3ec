// `Private` hides what's in a venue's rows, but not their keys or how many there are. So this runs
// a scene with and without an evening at Ann's rink, and compares all that outsiders are sent.
import json
import server/scenarios
import server/two_worlds
import ./samples { hockey, soccer }
import ./scenes {
  add_game, add_preset, add_venue, as_display, choice_of, confirmed, open_rink, register_display,
  sign_up, with_server,
}

with scenarios

test "no outsider can tell what has happened at a venue, even from a refusal or a count" {
  set_time_limit(5m)
  two_worlds.run(with_server, worlds => {
    rink = open_rink(hockey)
    bo = sign_up("bo")
    gym = add_venue(bo, "Gym")
    _ = add_game(bo, gym, add_preset(bo, gym, soccer))
    anns_other_display = as_display("pool", register_display(rink.ann, add_venue(rink.ann, "Pool")))
    outsiders = [bo, anns_other_display]

    added = worlds.secretly(owner: rink.ann, outsiders: outsiders, () => {
      _ = rink.press("begin-period")
      _ = rink.score("home")
      _ = rink.ann.put("{rink.game}/clock", `{"period":1,"clock_ms":60000}`)
      rink.save(soccer, confirmed)
      _ = rink.press("call-off")
      _ = add_game(rink.ann, rink.venue, rink.preset_id)
      _ = rink.add_display()
      rink.ann.post("{rink.venue}/presets", json.encode(soccer))
    })

    // two_worlds doesn't find these requests by itself.
    choice = choice_of(added.text_at("id"))
    for outsider in outsiders {
      _ = outsider.put("{rink.game}/score", `{"home":1,"away":1}`)
      _ = outsider.put("{rink.game}/clock", `{"period":1,"clock_ms":1000}`)
      _ = outsider.put("{rink.game}/preset", choice)
      _ = outsider.get("{rink.game}/clock-corrections")
      _ = outsider.delete(rink.game)
      for button in ["stop-clock", "start-clock"] { _ = outsider.post("{rink.game}/{button}", "") }
      _ = outsider.post("{gym}/games", choice)
    }
  })
}
