// Sets the score and nothing else, as no action does. This makes a game that breaks a rule, or that
// only older data has.
pub fn with_forged_score(game: Game, score: Score) -> Game { Game { ..game, score } }
