// The route with which operators switch a game to another preset.
import json { Json }
import server/http { Request, Response, SignedIn }
import server/verbs { Verbs }
import ./access
import ./game_changes { Confirmation }
import ./game_view { GameView }
import ./state { database }

pub fn add_routes(edit router: http.Router<Text>) {
  router.write("PUT /venues/:venue/games/:id/preset", switch)
}

data Choice is Json { preset_id: Text }

fn switch(
  caller: SignedIn<Text>,
  request: Request,
  venue: Str,
  id: Str,
  confirmation: Confirmation,
  choice: Choice,
) -> Response {
  database.write(request, caller, (state, tx) => {
    viewer = access.writer_for(state, tx, venue)
    version = viewer.preset(state, choice.preset_id)
    before = game_changes.game_to_change(state, viewer, id)
    switched = game_changes.apply_switch(before, version, tx.now, confirmation.may_cut_short())
    if switched is some(game) { game_changes.save_current(edit state, viewer, id, game) }
    http.json_of(200, GameView(id, switched else before, tx.now))
  })
}
