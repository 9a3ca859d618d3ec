// The route with which operators switch a game to another preset.
import json { Json }
import server/http { Request, Response, SignedIn }
import server/verbs { Verbs }
import ./access
import ./game { Game }
import ./game_rules
import ./game_view { GameView }
import ./games
import ./preset { Version }
import ./presets { Confirmation }
import ./state { database }

pub fn add_routes(edit router: http.Router<Text>) {
  router.write("PUT /venues/:venue/games/:id/preset", switch)
}

data Choice is Json { preset_id: Text }

fn switch(
  caller: SignedIn<Text>,
  request: Request,
  venue: Str,
  id: Str,
  confirmation: Confirmation,
  choice: Choice,
) -> Response {
  database.write(request, caller, (state, tx) => {
    viewer = access.writer_for(state, tx, venue)
    version = viewer.preset(state, choice.preset_id)
    before = games.game_to_change(state, viewer, id)
    switched = apply(before, version, tx.now, confirmation.may_cut_short())
    if switched is some(game) { games.save_current(edit state, viewer, id, game) }
    http.json_of(200, GameView(id, switched else before, tx.now))
  })
}

fn apply(game: Game, version: Version, now: Moment, may_cut_short: Bool) -> Game? {
  // This is all that `State.rules` needs.
  claim if succeeds and result is some(switched) {
    switched.latest == version
      and switched.score == game.score
      and game_rules.keeps_its_period(game, switched, now)
      and game_rules.moves_on_in_order(game, switched, now)
      and game_rules.keeps_its_last_rules(game, switched, now)
      and game_rules.leaves_no_early_draw(game, switched)
  }

  game.switched_to(version, now, may_cut_short) catch refusal { fail games.conflict_for(refusal) }
}
