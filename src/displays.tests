import server/scenarios { count_writes_containing, move_clock }
import ./samples { hockey }
import ./scenes {
  add_operator, add_venue, as_display, open_rink, register_display, sign_up, with_server,
}

with scenarios

test "a display reads its own venue, and no other, even one with the same operator" {
  with_server(() => {
    rink = open_rink(hockey)
    own = rink.add_display()
    other = as_display("gym", register_display(rink.ann, add_venue(rink.ann, "Gym")))
    expect own.get("/board").json_at("game.preset.rules") == json.encode(hockey)
    expect other.get("/board").text_at("venue_name") == "Gym"
    expect other.get("/board").json_at("game") == "null"

    for path in [
      "{rink.venue}/board",
      "{rink.venue}/presets",
      "{rink.venue}/presets/{rink.preset_id}",
      "{rink.venue}/games",
      rink.game,
    ] {
      expect own.get(path).status() == 200 and other.get(path).status() == 404
    }
  })
}

test "a display changes nothing, and can't see or make keys" {
  with_server(() => {
    rink = open_rink(hockey)
    display = rink.add_display()
    expect display.post("{rink.game}/begin-period", "").status() == 401
    expect display.post("/venues", `{"name":"Mine"}`).status() == 401
    expect display.get("{rink.venue}/displays").status() == 401
    expect register_display(display, rink.venue).status() == 401
  })
}

test "a key isn't stored, and revoking it stops that display alone" {
  with_server(() => {
    rink = open_rink(hockey)
    (registered, kept) = (register_display(rink.ann, rink.venue), rink.add_display())
    expect count_writes_containing(registered.text_at("key")) == 0

    path = "{rink.venue}/displays/{registered.text_at("id")}"
    expect sign_up("bo").delete(path).status() == 404
    expect rink.ann.delete(path).status() == 204
    expect as_display("old", registered).get("/board").status() == 401
    expect kept.get("/board").status() == 200
    expect rink.ann.get("{rink.venue}/displays").int_at("items.size") == 1
  })
}

test "only the venue's operator can register a display, and an old session needs the password" {
  with_server(() => {
    rink = open_rink(hockey)
    expect register_display(sign_up("bo"), rink.venue).status() == 404
    move_clock(1h)
    expect register_display(rink.ann, rink.venue).status() == 403
    body = `{"name":"North wall","password":"ann password"}`
    expect rink.ann.post("{rink.venue}/displays", body).status() == 201
  })
}

test "a display names whoever registered it, even after they've left the venue" {
  with_server(() => {
    rink = open_rink(hockey)
    bob = sign_up("bob")
    bobs_id = add_operator(rink.ann, rink.venue, "bob").text_at("id")
    registered = register_display(bob, rink.venue)
    expect registered.text_at("registered_by_name") == "bob@example.com"
    _ = rink.add_display()

    expect rink.ann.delete("{rink.venue}/operators/{bobs_id}").status() == 204
    expect as_display("bob", registered).get("/board").status() == 200
    listed = rink.ann.get("{rink.venue}/displays")
    expect listed.text_at("items.0.registered_by") == bobs_id
    expect listed.text_at("items.0.registered_by_name") == "bob@example.com"
    expect listed.text_at("items.1.registered_by_name") == "ann@example.com"
  })
}
