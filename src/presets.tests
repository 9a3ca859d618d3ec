import json
import tasks
import server/scenarios { kill, start }
import ./samples { hockey, senior, soccer }
import ./scenes { add_preset, add_venue, rink_with_both, sign_up, with_server }

with scenarios

test "a preset is saved, edited and deleted, and survives a crash" {
  with_server(() => {
    ann = sign_up("ann")
    rink = add_venue(ann)
    path = "{rink}/presets/{add_preset(ann, rink, hockey)}"
    expect ann.get("{rink}/presets").json_at("items.0.rules") == json.encode(hockey)
    expect ann.put(path, json.encode(soccer)).int_at("version") == 2

    kill()
    start([])
    expect ann.get(path).json_at("rules") == json.encode(soccer)
    expect ann.delete(path).status() == 204
    expect ann.get(path).status() == 404
    expect ann.put(path, json.encode(soccer)).status() == 404
  })
}

test "a preset that can't be played is refused" {
  with_server(() => {
    ann = sign_up("ann")
    rink = add_venue(ann)
    for (good, bad) in [
      (`"periods":3`, `"periods":0`),
      (`"periods":3`, `"periods":4`),
      (`1200`, `0`),
      (`1200`, `86401`),
      (`"down"`, `"sideways"`),
      (`[600,900]`, `[600,-1]`),
      (`[600,900]`, `[600,86401]`),
      (`"seconds":300`, `"seconds":0`),
      (`,"sudden_death":true`, ""),
    ] {
      expect ann.post("{rink}/presets", json.encode(hockey).replace(good, bad)).status() == 400
    }

    too_many =
      json.encode(hockey).replace(`"periods":3`, `"periods":101`).replace("600,", "600,".repeat(99))
    expect ann.post("{rink}/presets", too_many).status() == 400
    expect ann.get("{rink}/presets").int_at("items.size") == 0
  })
}

test "the library is listed 50 at a time, and a misspelled or oversized preset stays out of it" {
  with_server(() => {
    (rink, senior_id, _) = rink_with_both()
    added = List.filled_by(49, _ => add_preset(rink.ann, rink.venue, soccer))
    library = "{rink.venue}/presets"
    first = rink.ann.get(library)
    expect first.int_at("items.size") == 50 and first.text_at("items.0.id") == senior_id
    last = rink.ann.get("{library}?from={first.text_at("next")}")
    expect last.int_at("items.size") == 1 and last.text_at("items.0.id") == added[48]
    for limit in [0, 201] {
      expect rink.ann.get("{library}?limit={limit}").status() == 400
    }

    misspelled = rink.ann.post(library, json.encode(senior).replace("overtime", "overtme"))
    expect misspelled.status() == 400 and misspelled.text_at("error") == "unknown_name"
    oversized = json.encode(senior).replace(senior.name, "a".repeat(70_000))
    expect rink.ann.post(library, oversized).status() == 413
    expect rink.ann.get("{library}?limit=200").int_at("items.size") == 51
  })
}

test "edits that are saved at the same time each get their own version" {
  with_server(() => {
    ann = sign_up("ann")
    rink = add_venue(ann)
    path = "{rink}/presets/{add_preset(ann, rink, hockey)}"
    versions = simulate(only: [], () => {
      tasks.map_index(3, _ => ann.put(path, json.encode(soccer)).int_at("version"))
    })

    expect versions.sorted() == [2, 3, 4]
  })
}
