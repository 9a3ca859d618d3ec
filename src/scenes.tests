// Helpers for the tests that run the real server on a simulated network, disk and clock.
import json
import server/scenarios { Reply, TestClient, anonymous, as_user }
import ./main
import ./preset { Preset }

pub fn with_server(scene: fn()) { scenarios.run(main.main, scene) }

pub fn sign_up(name: Str) -> TestClient {
  as_user(name).with_login(anonymous().post("/join", "name={name}&password={name}+password", :form))
}

pub fn log_in(name: Str) -> TestClient {
  as_user(name)
    .with_login(anonymous().post("/login", "name={name}&password={name}+password", :form))
}

// Returns the new venue's path.
pub fn add_venue(operator: TestClient, name: Str = "Rink") -> Text {
  id = operator.post("/venues", json.object().put("name", name).finish()).text_at("id")
  "/venues/{id}"
}

// Returns the new preset's id.
pub fn add_preset(operator: TestClient, venue: Str, preset: Preset) -> Text {
  operator.post("{venue}/presets", json.encode(preset)).text_at("id")
}

pub fn save_preset(operator: TestClient, venue: Str, id: Str, preset: Preset) -> Reply {
  operator.put("{venue}/presets/{id}", json.encode(preset))
}
