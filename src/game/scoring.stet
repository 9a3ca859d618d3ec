// Points, and corrections of the score.
part of game

fn Game.with_score(self, score: Score, now: Moment) -> Game {
  match @phase {
    :not_started => fail Refusal.not_started
    :playing(period) if period.is_sudden_death() and score.home != score.away => {
      Game { ..self, score, phase: :finished(Ended { period: period.stopped(now), at: now }) }
    }
    :playing(_) => Game { ..self, score }
    // A score on the horn is entered during the break, and may leave no need for overtime.
    :on_break(last) => decide(last, @latest, score)
    :finished(_) | :called_off => fail Refusal.game_over
  }
}

// A score on the final horn is entered after the game has finished. If it turns out that regulation
// ended level, the game gets its overtime. If the score that ended sudden death is taken back, the
// overtime goes on from where its clock stopped.
fn Game.with_final_score(self, last: Ended, score: Score) -> Game {
  proved require @phase is :finished(_)

  period = last.period.stopped(last.at)
  if period.is_sudden_death() and period.played < period.length() and score.home == score.away {
    return Game { ..self, score, phase: :playing(period) }
  }

  needs_overtime = stage_after(last.period.stage, @latest.preset, score) == :overtime
  Game { ..self, score, phase: if needs_overtime { :on_break(last) } else { :finished(last) } }
}

fn Score.plus(self, side: Side, points: PointsScored) -> Score {
  match side {
    :home => Score { ..self, home: Points.of(@home + points) else fail Refusal.score_too_high }
    :away => Score { ..self, away: Points.of(@away + points) else fail Refusal.score_too_high }
  }
}
