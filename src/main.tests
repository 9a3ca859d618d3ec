// These tests find each route by themselves. Each feature's own tests are beside its module.
import json
import server/access_test { Customer }
import server/request_search
import server/scenarios
import ./preset { Overtime, Preset }
import ./samples { hockey }
import ./scenes {
  add_game, add_operator, as_display, register_display, add_preset, add_venue, log_in, mailed_code,
  reset, sign_up, with_server,
}

with scenarios

fn set_up_customer(name: Str) -> Customer {
  _ = sign_up(name)
  _ = reset(mailed_code("/forgot", name), "{name} password")
  (owner, spare) = (log_in(name), log_in(name))
  venue = add_venue(owner, "{name}'s rink")
  for sudden_death in [true, false] {
    overtime = Overtime { seconds: 5, break_seconds: 5, sudden_death }
    preset = Preset { ..hockey, name: "{name}'s hockey", overtime }
    id = add_preset(owner, venue, preset)
    _ = owner.put("{venue}/presets/{id}", json.encode(preset))
    game = add_game(owner, venue, id)
    _ = owner.post("{game}/begin-period", "")
    _ = owner.post("{game}/points", `{"side":"home"}`)
    _ = owner.put("{game}/clock", `{"period":1,"clock_ms":60000}`)
    if sudden_death { _ = owner.post("{game}/call-off", "") }
  }

  display = as_display(name, register_display(owner, venue, "{name}'s board"))
  retired = register_display(owner, venue, "{name}'s old board")
  revoke = owner.new_request("DELETE", "{venue}/displays/{retired.text_at("id")}", "")
  helper = sign_up("{name}-helper")
  helper_id = add_operator(owner, venue, "{name}-helper").text_at("id")
  Customer {
    people: [owner, display],
    refused: [
      (display, "POST PUT PATCH DELETE /* except /join-code /join /login /forgot /reset"),
      (display, "GET /venues/:venue/displays"),
      (display, "GET /venues/:venue/games/:id/clock-corrections"),
      (display, "GET /venues/:venue/operators"),
    ],
    leavers: [
      (spare, spare.new_request("POST", "/logout", "")),
      (as_display("{name}-old", retired), revoke),
      (helper, owner.new_request("DELETE", "{venue}/operators/{helper_id}", "")),
    ],
  }
}

test "each route keeps venues apart" {
  set_time_limit(5m)
  access_test.run(with_server, set_up_customer)
}

test "no sequence of requests breaks a rule" (seed: request_search.Seed) {
  set_time_limit(5m)
  request_search.run(with_server, seed, set_up_customer)
}
