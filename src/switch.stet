// The route with which operators switch a game to another preset.
import json { Json }
import server/http { Request, Response, SignedIn }
import server/verbs { Verbs }
import ./access
import ./game_view { GameView }
import ./games
import ./presets { Confirmation }
import ./state { database }

pub fn add_routes(edit router: http.Router<Text>) {
  router.write("PUT /venues/:venue/games/:id/preset", switch)
}

data Choice is Json { preset_id: Text }

fn switch(
  caller: SignedIn<Text>,
  request: Request,
  venue: Str,
  id: Str,
  confirmation: Confirmation,
  choice: Choice,
) -> Response {
  database.write(request, caller, (state, tx) => {
    viewer = access.writer_for(state, tx, venue)
    version = viewer.preset(state, choice.preset_id)
    before = games.game_to_change(state, viewer, id)
    switched = before.switched_to(version, tx.now, confirmation.may_cut_short()) catch refusal {
      fail games.conflict_for(refusal)
    }

    if switched is some(game) { games.save_current(edit state, viewer, id, game) }
    http.json_of(200, GameView(id, switched else before, tx.now))
  })
}
