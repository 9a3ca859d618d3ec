import tasks
import server/scenarios
import ./samples { hockey, soccer }
import ./scenes {
  add_operator, add_venue, as_display, is_refused, open_rink, register_display, rink_with_both,
  sign_up, with_server,
}

with scenarios

test "a volunteer shares the venue from when they're added until they're removed" {
  with_server(() => {
    rink = open_rink(hockey)
    expect add_operator(rink.ann, rink.venue, "bo").contains("no_such_account")
    bo = sign_up("bo")
    expect add_operator(bo, rink.venue, "bo").status() == 404

    id = add_operator(rink.ann, rink.venue, "bo").text_at("id")
    expect add_operator(rink.ann, rink.venue, "bo").contains("already_an_operator")
    expect bo.get("{rink.venue}/operators").int_at("items.size") == 2
    preset_path = "{rink.venue}/presets/{rink.preset_id}"
    expect bo.put(preset_path, json.encode(soccer)).status() == 200
    display = as_display("bo", register_display(bo, rink.venue))
    live = bo.stream("{rink.venue}/board/events")

    expect rink.ann.delete("{rink.venue}/operators/{id}").status() == 204
    expect live.wait_for_close(2s) == 1000
    expect bo.get(rink.game).status() == 404 and bo.get("/venues").int_at("items.size") == 0
    expect bo.put(preset_path, json.encode(hockey)).status() == 404
    expect display.get("/board").status() == 200
  })
}

test "a removed operator's repeat of a write isn't done again, and doesn't show them the game" {
  with_server(() => {
    (rink, _, _) = rink_with_both()
    anns_id = rink.ann.get("{rink.venue}/operators").text_at("items.0.id")
    bob = sign_up("bob")
    bobs_id = add_operator(rink.ann, rink.venue, "bob").text_at("id")
    game_id = rink.press("begin-period").text_at("id")
    goal = bob.with_header("idempotency-key", "the-first-goal")
      .new_request("POST", "{rink.game}/points", `{"side":"home"}`)
    expect goal.send().status() == 200
    expect rink.ann.delete("{rink.venue}/operators/{bobs_id}").status() == 204

    repeat = goal.send()
    expect is_refused(repeat, "already_done")
    expect not repeat.contains(game_id) and not repeat.contains("score")
    expect rink.look().json_at("score") == `{"home":1,"away":0}`
    expect rink.ann.delete("{rink.venue}/operators/{bobs_id}").status() == 404
    expect is_refused(rink.ann.delete("{rink.venue}/operators/{anns_id}"), "last_operator")
  })
}

test "when the last two operators leave at once, one has to stay" {
  with_server(() => {
    rink = open_rink(hockey)
    anns_id = rink.ann.get("{rink.venue}/operators").text_at("items.0.id")
    bo = sign_up("bo")
    leavers = [(rink.ann, anns_id), (bo, add_operator(rink.ann, rink.venue, "bo").text_at("id"))]
    statuses = simulate(only: [], () => {
      tasks.map_index(2, i => leavers[i].0.delete("{rink.venue}/operators/{leavers[i].1}").status())
    })

    expect statuses.sorted() == [204, 409]
  })
}

test "a venue has room for 1,000 operators, even if two are added to its last place at once" {
  set_time_limit(5m)
  with_server(() => {
    ann = sign_up("ann")
    rink = add_venue(ann)
    for i in 2..1_000 {
      scenarios.wait(6s)  // One address may only sign up 600 people an hour.
      _ = sign_up("helper-{i}")
      expect add_operator(ann, rink, "helper-{i}").status() == 201
    }

    last_two = ["bo", "cy"]
    for name in last_two { _ = sign_up(name) }
    replies = tasks.map(last_two, name => add_operator(ann, rink, name))
    expect replies.count(reply => reply.status() == 201) == 1
    expect replies.any(reply => reply.status() == 409 and reply.contains("too_many_operators"))
    expect add_operator(ann, add_venue(ann, "Gym"), "bo").status() == 201
  })
}
