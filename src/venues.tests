import server/scenarios { anonymous }
import ./scenes { add_venue, sign_up, with_server }

with scenarios

test "a venue needs a name and someone who is signed in" {
  with_server(() => {
    ann = sign_up("ann")
    expect ann.post("/venues", `{"name":"Rink"}`).text_at("name") == "Rink"
    expect ann.post("/venues", `{"name":" "}`).status() == 400
    expect ann.post("/venues", json.object().put("name", "é".repeat(101)).finish()).status() == 400
    expect anonymous().post("/venues", `{"name":"Rink"}`).status() == 401
  })
}

test "one operator can create only 100 venues" {
  with_server(() => {
    ann = sign_up("ann")
    for _ in 0..100 { _ = add_venue(ann) }
    expect ann.post("/venues", `{"name":"Rink"}`).contains("too_many_venues")
    expect sign_up("bo").post("/venues", `{"name":"Rink"}`).status() == 201
  })
}

test "an operator's own venues are listed, a page at a time" {
  with_server(() => {
    (ann, bo) = (sign_up("ann"), sign_up("bo"))
    for name in ["Rink", "Gym"] { _ = add_venue(ann, name) }
    first = ann.get("/venues?limit=1")
    expect first.int_at("items.size") == 1 and first.text_at("items.0.name") == "Rink"
    second = ann.get("/venues?from={first.text_at("next")}")
    expect second.text_at("items.0.name") == "Gym" and second.json_at("next") == "null"
    expect bo.get("/venues").int_at("items.size") == 0
  })
}
