import json
import server/scenarios { Reply, TestClient, as_user, run_command, start }
import ./samples { hockey, soccer }
import ./scenes {
  add_operator, add_preset, add_venue, mailed_code, open_rink, receive_mail, sign_up,
  sign_up_abroad, try_joining, with_server,
}

with scenarios

fn post_venue(operator: TestClient) -> Reply { operator.post("/venues", `{"name":"Rink"}`) }

fn is_not_a_creator(reply: Reply) -> Bool {
  reply.status() == 403 and reply.text_at("error") == "not_a_venue_creator"
}

test "only the listed accounts create venues, and anyone can be added to one" {
  with_server(() => {
    start(["VENUE_CREATORS=Ann@example.com, cy@example.com"])
    (ann, bob) = (sign_up("ann"), sign_up("bob"))
    venue = add_venue(ann)
    expect is_not_a_creator(post_venue(bob)) and bob.get("/venues").int_at("items.size") == 0
    cy = as_user("cy").with_login(try_joining("CY", mailed_code("/join-code", "cy")))
    expect post_venue(cy).status() == 201

    expect add_operator(ann, venue, "bob").status() == 201
    id = add_preset(bob, venue, hockey)
    expect bob.put("{venue}/presets/{id}", json.encode(soccer)).status() == 200
    expect is_not_a_creator(post_venue(bob))
  })
}

test "an address has to match whole" {
  with_server(() => {
    start(["VENUE_CREATORS= joann@example.com ,ann@example.com.au"])
    for name in ["ann", "jo.ann", "joann+x"] { expect is_not_a_creator(post_venue(sign_up(name))) }
    expect post_venue(sign_up("joann")).status() == 201
  })
}

const greek_and_german = "VENUE_CREATORS=q@οδος.gr,bo@münchen.de"

test "a stranger at a look-alike domain can't create a venue, or be added as an operator" {
  with_server(() => {
    start([greek_and_german])
    (stranger, _) = sign_up_abroad("q@οδοσ.gr")
    expect is_not_a_creator(post_venue(stranger))

    (bo, _) = sign_up_abroad("Bo@MÜNCHEN.de")
    venue = add_venue(bo)
    refusal = add_operator(bo, venue, "q@οδος.gr")
    expect refusal.status() == 404 and refusal.text_at("error") == "no_such_account"
    expect add_operator(bo, venue, "Q@οδοσ.gr").status() == 201

    // The library takes the two addresses for one name, so they can't both have accounts.
    code = receive_mail("/join-code", "q@οδος.gr").code
    expect try_joining("q@οδος.gr", code).status() == 409
  })
}

test "a listed address with a final sigma creates venues, and nobody else can join under it" {
  with_server(() => {
    start([greek_and_german])
    strangers_code = receive_mail("/join-code", "q@οδοσ.gr").code
    expect try_joining("q@οδος.gr", strangers_code).status() == 403
    (owner, _) = sign_up_abroad("q@οδος.gr")
    expect post_venue(owner).status() == 201
  })
}

test "someone who is left off the list keeps the venues that they have" {
  with_server(() => {
    rink = open_rink(hockey)
    start(["VENUE_CREATORS=cy@example.com"])
    expect is_not_a_creator(post_venue(rink.ann))
    rink.save(soccer)
    expect rink.press("begin-period").status() == 200
  })
}

test "the service doesn't start unless the setting holds addresses and nothing else" {
  with_server(() => {
    scenarios.kill()
    for bad in [
      "",
      " ",
      ",",
      "ann",
      "ann@example.com,bob",
      "ann@example.com,",
      "ann@example.com cy@example.com",
      "ann@example.com;cy@example.com",
      "Ann <ann@example.com>",
      "@example.com",
    ] {
      refusal = run_command("VENUE_CREATORS='{bad}'")
      expect refusal.exit_code == 2 and refusal.stderr.contains("VENUE_CREATORS")
    }
  })
}
