// The routes for a venue's library of presets.
import error
import server/http { Created, Reply, Request, Response, SignedIn }
import server/private_rows { Private }
import server/verbs { Verbs }
import ./access
import ./game_changes { Confirmation }
import ./paging { Page, Wanted }
import ./preset { Preset, PresetView, SavedPreset, Version }
import ./state { database }

const max_presets_per_venue = 1_000

pub fn add_routes(edit router: http.Router<Text>) {
  router.with(access.displays_too, group => {
    group.read("GET /venues/:venue/presets", list)
    group.read("GET /venues/:venue/presets/:id", show)
  })

  router.write("POST /venues/:venue/presets", create)
  router.write("PUT /venues/:venue/presets/:id", save)
  router.write("DELETE /venues/:venue/presets/:id", delete)
}

fn list(caller: SignedIn<Text>, request: Request, venue: Str, wanted: Wanted) -> Page<PresetView> {
  accounts = database.members()
  database.read(request, state => {
    viewer = access.viewer_for(state, accounts, caller, venue)
    rows = state.presets.all().under(venue)
    Page(rows.page(wanted.from, wanted.limit, ((_, id), row) => {
      PresetView(Version(id, viewer.open(row)))
    }))
  })
}

fn show(caller: SignedIn<Text>, request: Request, venue: Str, id: Str) -> PresetView {
  accounts = database.members()
  database.read(request, state => {
    PresetView(access.viewer_for(state, accounts, caller, venue).preset(state, id))
  })
}

fn create(caller: SignedIn<Text>, request: Request, venue: Str, preset: Preset) -> Response {
  database.write(request, caller, (state, tx) => {
    _ = access.writer_for(state, tx, venue)
    if state.presets.count_under(venue) >= max_presets_per_venue {
      fail error.conflict(code: "too_many_presets")
    }

    id = tx.new_id()
    saved = SavedPreset { number: 1, preset }
    state.presets.insert((venue, id), Private(venue, saved))
    Created(PresetView(Version(id, saved))).respond()
  })
}

fn save(
  caller: SignedIn<Text>,
  request: Request,
  venue: Str,
  id: Str,
  confirmation: Confirmation,
  preset: Preset,
) -> Response {
  database.write(request, caller, (state, tx) => {
    viewer = access.writer_for(state, tx, venue)
    saved = SavedPreset { number: viewer.preset(state, id).number + 1, preset }
    state.presets.put((venue, id), Private(venue, saved))
    version = Version(id, saved)
    game_changes.pass_on_edit(edit state, viewer, version, tx.now, confirmation.may_cut_short())
    http.json_of(200, PresetView(version))
  })
}

// A game has its own copy of its preset, so it plays on.
fn delete(caller: SignedIn<Text>, request: Request, venue: Str, id: Str) -> Response {
  database.write(request, caller, (state, tx) => {
    _ = access.writer_for(state, tx, venue).preset(state, id)
    state.presets.remove((venue, id))
    http.empty(204)
  })
}
