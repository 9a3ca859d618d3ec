// Points, and corrections of the score. `Game.after` calls these on the game as it stands now.
part of game

fn Game.with_points(self, side: Side, points: PointsScored, now: Moment) -> Game {
  if @is_over() { fail Refusal.game_over }
  @with_score(@score.plus(side, points), now)
}

// Unlike points, a correction is accepted after the game has finished.
fn Game.corrected(self, to: Score, from: Score?, now: Moment) -> Game {
  game = @with_score(to, now)  // Its refusals come before `score_changed`.
  if from is some(seen) and seen != @score { fail Refusal.score_changed }
  game
}

// A new score may end the game, or show that it hasn't ended after all.
fn Game.with_score(self, score: Score, now: Moment) -> Game {
  match @phase {
    :not_started => fail Refusal.not_started
    :playing(period) if period.is_sudden_death() and score.home != score.away => {
      Game { ..self, score, phase: :finished(Ended { period: period.stopped(now), at: now }) }
    }
    :playing(_) => Game { ..self, score }
    // A score on the horn is entered during the break, and may leave no need for overtime.
    :on_break(last) => decide(last, @latest, score)
    :finished(last) => @with_final_score(last, score)
    :called_off => fail Refusal.game_over
  }
}

// A score on the final horn is entered after the game has finished. If it turns out that regulation
// ended level, the game gets its overtime. If the score that ended sudden death is taken back, the
// overtime goes on from where its clock stopped.
fn Game.with_final_score(self, last: Ended, score: Score) -> Game {
  proved require @phase is :finished(_)

  period = last.period.stopped(last.at)
  if period.is_sudden_death() and period.played < period.length() and score.home == score.away {
    return Game { ..self, score, phase: :playing(period) }
  }

  needs_overtime = stage_after(last.period.stage, @latest.preset, score) == :overtime
  Game { ..self, score, phase: if needs_overtime { :on_break(last) } else { :finished(last) } }
}

fn Score.plus(self, side: Side, points: PointsScored) -> Score {
  match side {
    :home => Score { ..self, home: Points.of(@home + points) else fail Refusal.score_too_high }
    :away => Score { ..self, away: Points.of(@away + points) else fail Refusal.score_too_high }
  }
}
