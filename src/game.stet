// A game, from its first period to its result. Nothing here reads the time or the store. This file
// says what a game is, and what time alone does to it. What operators do to it is in game/.
part game/actions, game/scoring, game/new_rules, game/set_clock
part game/specs, game/action_proofs, game/undo_proofs
part game/old_game

import server/store
import ./game_rules
import ./period { Period, Stage }
import ./preset { Preset, SavedPreset, Version }

pub type Points = Int where 0 <= it <= 1_000_000
pub type PointsScored = Int where 1 <= it <= 1_000_000

pub type Side = home | away
pub data Score { home: Points = 0, away: Points = 0 }

pub data Ended { period: Period, at: Moment }

// What a period's clock showed, and what an operator set it to.
pub data ClockJump { stage: Stage, from: Duration, to: Duration }

pub type Phase =
  | not_started
  | playing(Period)  // whether its clock is running or stopped
  | on_break(Ended)
  | finished(Ended)
  | called_off

pub type Refusal =
  | not_started
  | period_in_progress
  | no_period_in_progress
  | game_over
  | score_too_high
  | score_changed
  | cuts_game_short
  | wrong_period
  | clock_out_of_range

// A stored game doesn't notice that its period has run out, so look at it through `at`.
pub type Game {
  // The rules that it was last given, which its next period will be played by. Once it has
  // finished, they decide whether a correction makes it go on, and after regulation they're shown
  // as its deciding preset. Once it's called off, they're the rules that were then in force.
  pub readonly latest: Version,
  pub readonly phase: Phase = :not_started,
  pub readonly score: Score = Score {},
  is_called_off_unplayed: Bool = false,  // before its first period. Older data doesn't say.
}
  // A sudden-death overtime never goes on once a side is ahead.
  claim if @phase is :playing(period) and period.is_sudden_death() { @score.home == @score.away }

  // A period in progress had time left when its clock was last started or stopped.
  claim if @phase is :playing(period) { period.played < period.length() }

  // A break always leads to another period.
  claim if @phase is :on_break(last) {
    stage_after(last.period.stage, @latest.preset, @score) is not none
  }

  claim if @is_called_off_unplayed { @phase is :called_off }

pub Game is store.Row {
  version = 2
  fn upgrade(take old: SavedGameV1) -> Game { old.game.of(old.preset_id) }
}

pub fn Game.new(take version: Version) -> Game {
  claim result.latest == version and result.phase is :not_started
  claim result.score.home == 0 and result.score.away == 0

  Game { latest: version }
}

pub fn Game.is_over(self) -> Bool { @phase is :finished(_) | :called_off }

// What follows a period, or none if the game is then over.
fn stage_after(last: Stage, preset: Preset, score: Score) -> Stage? {
  :regulation(number) = last else return none
  if number < preset.periods { return :regulation(number + 1) }
  if preset.overtime is not none and score.home == score.away { :overtime } else { none }
}

// The period that `begin_period` would begin, or none if the game isn't waiting for one.
pub fn Game.next_period(self) -> Period? {
  claim (result is not none) == (@phase is :not_started | :on_break(_))
  claim if result is some(next) {
    next.version == @latest and next.played == 0s and next.running_since is none
  }

  stage: Stage = match @phase {
    :not_started => :regulation(1)
    :on_break(last) => try stage_after(last.period.stage, @latest.preset, @score)
    :playing(_) | :finished(_) | :called_off => return none
  }

  Period { stage, version: @latest }
}

// The period that began last, whether it's in progress or has ended. A game that's called off
// doesn't keep it.
pub fn Game.last_period(self) -> Period? {
  claim (result is none) == (@phase is :not_started | :called_off)
  claim if @phase is :playing(period) { result == period }
  claim if @phase is :on_break(last) | :finished(last) { result == last.period }

  match @phase {
    :playing(period) => period
    :on_break(last) | :finished(last) => last.period
    :not_started | :called_off => none
  }
}

// How much of the break is left, or none outside one. It rests at zero until the next period
// begins.
pub fn Game.break_left(self, now: Moment) -> Duration? {
  :on_break(last) = @phase else return none
  :regulation(number) = last.period.stage else panic("no break follows overtime")
  seconds = @latest.preset.break_after(number) else panic("a break always leads to a period")
  length = Duration.from_seconds(seconds)
  length - (now - last.at).clamp(0s, length)
}

// The game that follows the end of a period.
fn decide(take last: Ended, take latest: Version, score: Score) -> Game {
  goes_on = stage_after(last.period.stage, latest.preset, score) is not none
  Game { latest, score, phase: if goes_on { :on_break(last) } else { :finished(last) } }
}

// The game as it stands at `now`. Time alone can end a period, but never begins one.
pub fn Game.at(self, now: Moment) -> Game {
  claim result.score == @score and result.latest == @latest
  claim if result.phase is :playing(_) { result.phase == @phase }
  claim if @phase is not :playing(_) { result.phase == @phase }

  claim if @phase is :playing(period) and result.phase is :on_break(last) | :finished(last) {
    last.period.version == period.version and last.period.stage == period.stage
  }

  // A running period ends exactly when all of its time has been played.
  claim if @phase is :playing(period) and period.running_since is not none {
    (result.phase is :playing(_)) == (period.elapsed(now) < period.length())
  }

  // A stopped one never ends by itself, and time alone doesn't call a game off.
  claim if @phase is :playing(period) and period.running_since is none { result.phase == @phase }
  claim if @phase is :playing(_) { result.phase is :playing(_) | :on_break(_) | :finished(_) }

  // Its clock rests at the end, which is dated to when time ran out, however late anyone looks.
  claim if @phase is :playing(period) and result.phase is :on_break(last) | :finished(last) {
    (every later: Moment { last.period.elapsed(later) == period.length() })
      and period.running_since is some(since)
      and period.played + (last.at - since) == period.length()
  }

  // A break follows if there's more to play, as there is when regulation ends level with an
  // overtime to come. Otherwise the game has finished.
  claim if @phase is :playing(_) { result.is_rightly_decided() }

  :playing(period) = @phase else return self
  ran_out_at = period.ran_out_at(now) else return self
  decide(Ended { period: period.stopped(now), at: ran_out_at }, @latest, @score)
}
