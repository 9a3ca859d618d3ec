// A game, from its first period to its result. Nothing here reads the time or the store.
part old_game

import server/store
import ./game_rules
import ./period { Period, Stage }
import ./preset { Preset, SavedPreset, Version }

pub type Points = Int where 0 <= it <= 1_000_000
pub type PointsScored = Int where 1 <= it <= 1_000_000

pub type Side = home | away
pub data Score { home: Points = 0, away: Points = 0 }

pub data Ended { period: Period, at: Moment }

// What a period's clock showed, and what an operator set it to.
pub data ClockJump { stage: Stage, from: Duration, to: Duration }

pub type Phase =
  | not_started
  | playing(Period)  // whether its clock is running or stopped
  | on_break(Ended)
  | finished(Ended)
  | called_off

pub type Action =
  | begin_period
  | stop_clock
  | start_clock
  | score(Side, PointsScored)
  | correct(to: Score, from: Score?)  // `from` is the score that the operator was looking at
  | call_off

pub type Refusal =
  | not_started
  | period_in_progress
  | no_period_in_progress
  | game_over
  | score_too_high
  | score_changed
  | cuts_game_short
  | wrong_period
  | clock_out_of_range

// A stored game doesn't notice that its period has run out, so look at it through `at`.
pub type Game {
  pub readonly latest: Version,  // what the next period will be played by, until the game is over
  pub readonly phase: Phase = :not_started,
  pub readonly score: Score = Score {},
  is_called_off_unplayed: Bool = false,  // before its first period. Older data doesn't say.
}
  // A sudden-death overtime never goes on once a side is ahead.
  claim if @phase is :playing(period) and period.is_sudden_death() { @score.home == @score.away }

  // A period in progress had time left when its clock was last started or stopped.
  claim if @phase is :playing(period) { period.played < period.length() }

  // A break always leads to another period.
  claim if @phase is :on_break(last) {
    stage_after(last.period.stage, @latest.preset, @score) is not none
  }

  claim if @is_called_off_unplayed { @phase is :called_off }

pub Game is store.Row {
  version = 2
  fn upgrade(take old: SavedGameV1) -> Game { old.game.of(old.preset_id) }
}

pub fn Game.new(take version: Version) -> Game {
  claim result.latest == version and result.phase is :not_started
  claim result.score.home == 0 and result.score.away == 0

  Game { latest: version }
}

pub fn Game.is_over(self) -> Bool { @phase is :finished(_) | :called_off }

// These say when a game goes on, for the claims. They don't call `stage_after`, so that a slip
// there can't change the claims along with the code.
spec fn has_periods_left(last: Ended, preset: Preset) -> Bool {
  last.period.stage is :regulation(number) and number < preset.periods
}

spec fn is_owed_overtime(last: Ended, preset: Preset, score: Score) -> Bool {
  last.period.stage is :regulation(number)
    and number >= preset.periods
    and preset.overtime is not none
    and score.home == score.away
}

spec fn is_owed_rest_of_overtime(last: Ended, score: Score) -> Bool {
  last.period.is_sudden_death()
    and last.period.elapsed(last.at) < last.period.length()
    and score.home == score.away
}

// The regulation period that began last, or none if the game hasn't begun, is in overtime or is
// over.
spec fn Game.period_reached(self) -> Int? {
  match @phase {
    :playing(period) if period.stage is :regulation(number) => number
    :on_break(last) if last.period.stage is :regulation(number) => number
    else => none
  }
}

// An edit leaves fewer regulation periods still to begin, or takes away the overtime.
spec fn cuts_short(reached: Int, was: Preset, edited: Preset) -> Bool {
  max(edited.periods - reached, 0) < max(was.periods - reached, 0)
    or (was.overtime is not none and edited.overtime is none)
}

// Whichever period ends from here on, and whatever the score is then, this game goes on if `was`
// would have. It has each regulation period that `was` had to come, and its overtime.
spec fn Game.has_all_to_come_of(self, was: Game) -> Bool {
  reached = was.period_reached() else return true
  (had, has) = (was.latest.preset, @latest.preset)
  every last: Ended, score: Score {
    if last.period.stage is :regulation(number) and number >= reached {
      (has_periods_left(last, has) or not has_periods_left(last, had))
        and (not is_owed_overtime(last, had, score)
          or is_owed_overtime(last, has, score)
          or (has_periods_left(last, has) and has.overtime is not none))
    }
  }
}

// A game is on a break if there's more to play, and has finished if there isn't.
spec fn Game.is_rightly_decided(self) -> Bool {
  :on_break(last) | :finished(last) = @phase else return true
  (@phase is :on_break(_))
    == (has_periods_left(last, @latest.preset) or is_owed_overtime(last, @latest.preset, @score))
}

// What follows a period, or none if the game is then over.
fn stage_after(last: Stage, preset: Preset, score: Score) -> Stage? {
  :regulation(number) = last else return none
  if number < preset.periods { return :regulation(number + 1) }
  if preset.overtime is not none and score.home == score.away { :overtime } else { none }
}

// The period that `begin_period` would begin, or none if the game isn't waiting for one.
pub fn Game.next_period(self) -> Period? {
  claim (result is not none) == (@phase is :not_started | :on_break(_))
  claim if result is some(next) {
    next.version == @latest and next.played == 0s and next.running_since is none
  }

  stage: Stage = match @phase {
    :not_started => :regulation(1)
    :on_break(last) => try stage_after(last.period.stage, @latest.preset, @score)
    :playing(_) | :finished(_) | :called_off => return none
  }

  Period { stage, version: @latest }
}

// The period that began last, whether it's in progress or has ended. A game that's called off
// doesn't keep it.
pub fn Game.last_period(self) -> Period? {
  claim (result is none) == (@phase is :not_started | :called_off)
  claim if @phase is :playing(period) { result == period }
  claim if @phase is :on_break(last) | :finished(last) { result == last.period }

  match @phase {
    :playing(period) => period
    :on_break(last) | :finished(last) => last.period
    :not_started | :called_off => none
  }
}

// How much of the break is left, or none outside one. It rests at zero until the next period
// begins.
pub fn Game.break_left(self, now: Moment) -> Duration? {
  :on_break(last) = @phase else return none
  :regulation(number) = last.period.stage else panic("no break follows overtime")
  seconds = @latest.preset.break_after(number) else panic("a break always leads to a period")
  length = Duration.from_seconds(seconds)
  length - (now - last.at).clamp(0s, length)
}

// The game that follows the end of a period.
fn decide(take last: Ended, take latest: Version, score: Score) -> Game {
  goes_on = stage_after(last.period.stage, latest.preset, score) is not none
  Game { latest, score, phase: if goes_on { :on_break(last) } else { :finished(last) } }
}

// The game as it stands at `now`. Time alone can end a period, but never begins one.
pub fn Game.at(self, now: Moment) -> Game {
  claim result.score == @score and result.latest == @latest
  claim if result.phase is :playing(_) { result.phase == @phase }
  claim if @phase is not :playing(_) { result.phase == @phase }

  claim if @phase is :playing(period) and result.phase is :on_break(last) | :finished(last) {
    last.period.version == period.version and last.period.stage == period.stage
  }

  // A running period ends exactly when all of its time has been played.
  claim if @phase is :playing(period) and period.running_since is not none {
    (result.phase is :playing(_)) == (period.elapsed(now) < period.length())
  }

  // A stopped one never ends by itself, and time alone doesn't call a game off.
  claim if @phase is :playing(period) and period.running_since is none { result.phase == @phase }
  claim if @phase is :playing(_) { result.phase is :playing(_) | :on_break(_) | :finished(_) }

  // Its clock rests at the end, which is dated to when time ran out, however late anyone looks.
  claim if @phase is :playing(period) and result.phase is :on_break(last) | :finished(last) {
    (every later: Moment { last.period.elapsed(later) == period.length() })
      and period.running_since is some(since)
      and period.played + (last.at - since) == period.length()
  }

  claim if @phase is :playing(_) { result.is_rightly_decided() }

  // When regulation ends level, and the preset has overtime, the game isn't over.
  claim if @phase is :playing(period) and period.stage is :regulation(_) and result.is_over() {
    @latest.preset.overtime is none or @score.home != @score.away
  }

  :playing(period) = @phase else return self
  ran_out_at = period.ran_out_at(now) else return self
  decide(Ended { period: period.stopped(now), at: ran_out_at }, @latest, @score)
}

// The game once an edit of its preset has been saved. During a period the edit only waits in
// `latest`. During a break it takes effect, and so may end the game by removing what was to follow.
// A game that's over keeps its rules, which also decide whether a correction leads to overtime.
// Pass `may_cut_short` only if the operator has confirmed that.
pub fn Game.with_version(
  self,
  take version: Version,
  now: Moment,
  may_cut_short: Bool = false,
) -> Game {
  spec before = @at(now)
  claim never panics

  // It's refused just if it would cut the game short, and that hasn't been confirmed.
  claim fails
    == (not may_cut_short
      and before.period_reached() is some(reached)
      and cuts_short(reached, @latest.preset, version.preset))

  // So without that, a game under way never loses a period or its overtime.
  claim if succeeds and not may_cut_short { result.has_all_to_come_of(before) }

  // Nor does an edit end it, at once or when the period runs out.
  claim if succeeds and not may_cut_short {
    every later: Moment {
      if result.at(later).is_over() { before.at(later).is_over() }
    }
  }

  claim if succeeds { result.score == @score }
  claim if succeeds {
    if before.is_over() { result == before } else { result.latest == version }
  }

  // An edit doesn't touch the period in progress, begin one, or restart a game that's over.
  claim if succeeds {
    if before.phase is :on_break(last) {
      result.phase == :on_break(last) or result.phase == :finished(last)
    } else {
      result.phase == before.phase
    }
  }

  claim if succeeds and before.phase is :on_break(_) { result.is_rightly_decided() }
  claim if succeeds { game_rules.leaves_no_early_draw(self, result) }

  game = @at(now)
  if game.is_cut_short_by(version.preset) and not may_cut_short { fail Refusal.cuts_game_short }
  match game.phase {
    :on_break(last) => decide(last, version, game.score)
    :finished(_) | :called_off => game
    :not_started | :playing(_) => Game { ..game, latest: version }
  }
}

// The game once it has been switched to another preset, which takes effect just as an edit does.
// Returns none if that's the preset that it was last given, which changes nothing.
pub fn Game.switched_to(self, version: Version, now: Moment, may_cut_short: Bool = false) -> Game? {
  spec before = @at(now)
  spec is_another = version.preset_id != @latest.preset_id
  claim never panics

  // It's refused for the first of these reasons that applies, and for no other.
  claim if before.is_over() {
    fails Refusal.game_over
  } else if is_another
      and not may_cut_short
      and before.period_reached() is some(reached)
      and cuts_short(reached, @latest.preset, version.preset) {
    fails Refusal.cuts_game_short
  } else {
    succeeds and (result is not none) == is_another
  }

  // It's the same game, with its score and the period that it's in or has just played.
  claim if succeeds and result is some(game) {
    game.latest == version
      and game.score == @score
      and if before.phase is :on_break(last) {
        game.is_rightly_decided()
          and (game.phase == :on_break(last) or game.phase == :finished(last))
      } else {
        game.phase == before.phase
      }
  }

  // Unless it's confirmed, a game under way never loses a period or its overtime.
  claim if succeeds and result is some(game) and not may_cut_short {
    game.has_all_to_come_of(before)
  }

  // Nor does such a switch end it, at once or when the period runs out.
  claim if succeeds and result is some(game) and not may_cut_short {
    every later: Moment {
      if game.at(later).is_over() { before.at(later).is_over() }
    }
  }

  if @at(now).is_over() { fail Refusal.game_over }
  if version.preset_id == @latest.preset_id { return none }
  @with_version(version, now, may_cut_short)
}

// A wrong switch can be undone, however much later, until the game finishes or something else is
// done.
pub proof fn mistaken_switch_costs_nothing(
  game: Game,
  mistake: Version,
  now: Moment,
  later: Moment,
) {
  claim if game.tried_switching(mistake, now) is some(switched)
      and not switched.at(later).is_over() {
    switched.tried_switching(game.latest, later) == game.at(now).at(later)
  }
}

spec fn Game.tried_switching(self, version: Version, now: Moment) -> Game? {
  @switched_to(version, now, may_cut_short: true) catch _ { none }
}

// The score may yet change, so it plays no part in this.
fn Game.is_cut_short_by(self, edited: Preset) -> Bool {
  stage = match @phase {
    :playing(period) => period.stage
    :on_break(last) => last.period.stage
    :not_started | :finished(_) | :called_off => return false
  }

  :regulation(number) = stage else return false
  was = @latest.preset
  max(number, edited.periods) < was.periods
    or (was.overtime is not none and edited.overtime is none)
}

pub fn Game.after(self, action: Action, now: Moment) -> Game {
  spec before = @at(now)
  claim never panics

  // No action changes the rules, except that an edit is dropped if its break will never come.
  claim if succeeds {
    if action is :call_off and before.phase is :playing(period) {
      result.latest == period.version
    } else {
      result.latest == @latest
    }
  }

  // A period keeps one version from start to end, and a new one begins with the latest. One that's
  // resumed has exactly the time that it had left.
  claim if succeeds and result.phase is :playing(period) {
    if before.phase is :playing(earlier) {
      period.version == earlier.version and period.stage == earlier.stage
    } else if before.phase is :finished(last) {
      period.version == last.period.version
        and period.stage == last.period.stage
        and (every later: Moment { period.elapsed(later) == last.period.elapsed(last.at) })
    } else {
      action is :begin_period and period.version == @latest and period.elapsed(now) == 0s
    }
  }

  claim if succeeds
      and before.phase is :playing(period)
      and result.phase is :on_break(last) | :finished(last) {
    last.period.version == period.version and last.period.stage == period.stage
  }

  // No action winds the clock on or back, even one that ends the period.
  claim if succeeds and before.phase is :playing(earlier) {
    match result.phase {
      :playing(period) => period.elapsed(now) == earlier.elapsed(now)
      :finished(last) => every later: Moment { last.period.elapsed(later) == earlier.elapsed(now) }
      else => action is :call_off
    }
  }

  // From then on it keeps real time if it was started, and stands still if it was stopped.
  claim if succeeds and result.phase is :playing(period) {
    match action {
      :begin_period | :start_clock => every later: Moment {
        if later >= now {
          period.elapsed(later) == min(period.elapsed(now) + (later - now), period.length())
        }
      }
      :stop_clock => every later: Moment { period.elapsed(later) == period.elapsed(now) }
      :score(_, _) | :correct(_, _) | :call_off => result.phase == before.phase
        or (before.phase is :finished(_) and period.running_since is none)
    }
  }

  // The clock can be started and stopped throughout a period, and only then.
  claim if action is :start_clock | :stop_clock {
    succeeds == (before.phase is :playing(_)) and (fails or result.phase is :playing(_))
  }

  // No regulation period is skipped or played twice.
  claim if succeeds and result.phase is :playing(period) and period.stage is :regulation(number) {
    match before.phase {
      :not_started => number == 1
      :on_break(last) => last.period.stage is :regulation(previous) and number == previous + 1
      else => before.phase is :playing(_)
    }
  }

  // Overtime begins only if the preset has one, and regulation has ended level.
  claim if succeeds
      and before.phase is :not_started | :on_break(_)
      and result.phase is :playing(period)
      and period.stage is :overtime {
    period.version.preset.overtime is not none
      and before.score.home == before.score.away
      and before.phase is :on_break(last)
      and last.period.stage is :regulation(number)
      and number >= period.version.preset.periods
  }

  // What follows a break is regulation for as long as that has periods left, and no longer.
  claim if succeeds and before.phase is :on_break(last) and result.phase is :playing(period) {
    (period.stage is :regulation(_)) == has_periods_left(last, @latest.preset)
  }

  // A score during a break decides again whether there's more to play, and the break runs on.
  claim if succeeds
      and before.phase is :on_break(last)
      and action is :score(_, _) | :correct(_, _) {
    result.is_rightly_decided()
      and (result.phase == :on_break(last) or result.phase == :finished(last))
  }

  // A finished game goes on only if a correction shows that it's owed its overtime, or the rest of
  // one that sudden death ended.
  claim if succeeds and before.phase is :finished(last) {
    action is :correct(score, _)
      and result.phase
        == if is_owed_overtime(last, @latest.preset, score) {
          :on_break(last)
        } else if is_owed_rest_of_overtime(last, score) {
          :playing(last.period.stopped(last.at))
        } else {
          before.phase
        }
  }

  // A game can be called off until it's over, and then accepts nothing more.
  claim if action is :call_off { succeeds == (before.phase is not :finished(_) | :called_off) }
  claim if succeeds { (result.phase is :called_off) == (action is :call_off) }
  claim if before.phase is :called_off { fails }
  claim if succeeds and action is :call_off {
    result.is_called_off_unplayed == (before.phase is :not_started)
  }

  // Points go to the side that scored them, a correction sets the score, and nothing else moves it.
  claim if succeeds {
    match action {
      :score(:home, points) =>
        result.score.home == @score.home + points and result.score.away == @score.away
      :score(:away, points) =>
        result.score.away == @score.away + points and result.score.home == @score.home
      :correct(score, _) => result.score == score
      :begin_period | :stop_clock | :start_clock | :call_off => result.score == @score
    }
  }

  // A correction that names the score it started from never replaces any other score.
  claim if succeeds and action is :correct(_, some(from)) { @score == from }

  // Points are accepted from the first period until the game is over, up to the limit.
  claim if action is :score(side, points) {
    succeeds
      == (before.phase is :playing(_) | :on_break(_)
        and points + (if side is :home { @score.home } else { @score.away }) <= 1_000_000)
  }

  // So is a correction, and also once the game has finished. It's refused for the first of these
  // reasons that applies, and for no other.
  claim if action is :correct(_, from) {
    if before.phase is :not_started {
      fails Refusal.not_started
    } else if before.phase is :called_off {
      fails Refusal.game_over
    } else if from is some(seen) and (seen.home != @score.home or seen.away != @score.away) {
      fails Refusal.score_changed
    } else {
      succeeds
    }
  }

  // In sudden death the first score is counted, and ends the game with its side ahead.
  claim if before.phase is :playing(period)
      and period.is_sudden_death()
      and action is :score(side, points) {
    if before.score.home + points <= 1_000_000 {
      succeeds
        and result.phase is :finished(_)
        and result.score.home - result.score.away == if side is :home { points } else { -points }
    }
  }

  // Nothing else ends a period early, unless the game is called off.
  claim if succeeds and before.phase is :playing(period) and result.phase is :finished(_) {
    period.is_sudden_death() and result.score.home != result.score.away
  }

  // No action restarts an overtime that ran out.
  claim if succeeds and before.phase is :finished(last) and last.period.stage is :overtime {
    result.phase == before.phase or last.period.elapsed(last.at) < last.period.length()
  }

  // A game that's waiting for a period can always begin it, and it's the one that was on show.
  claim if action is :begin_period and before.phase is :not_started | :on_break(_) {
    succeeds and result.phase is :playing(period) and before.next_period()?.stage == period.stage
  }

  game = @at(now)
  if action is :correct(_, some(from)) and game.phase is not :not_started | :called_off {
    if from != game.score { fail Refusal.score_changed }
  }

  if game.phase is :finished(last) and action is :correct(score, _) {
    return game.with_final_score(last, score)
  }

  if game.is_over() { fail Refusal.game_over }
  match action {
    :begin_period => {
      period = game.next_period() else fail Refusal.period_in_progress
      Game { ..game, phase: :playing(period.started(now)) }
    }
    :stop_clock => Game { ..game, phase: :playing(game.period_in_progress().stopped(now)) }
    :start_clock => Game { ..game, phase: :playing(game.period_in_progress().started(now)) }
    :score(side, points) => game.with_score(game.score.plus(side, points), now)
    :correct(score, _) => game.with_score(score, now)
    :call_off => Game {
      ..game,
      latest: game.version_in_force(),
      phase: :called_off,
      is_called_off_unplayed: game.phase is :not_started,
    }
  }
}

// A sudden-death score that's taken back, however much later, leaves the game just as if the clock
// had been stopped instead.
pub proof fn disallowed_score_costs_nothing(
  game: Game,
  mistake: Action,
  now: Moment,
  later: Moment,
) {
  require game.at(now).phase is :playing(period) and period.is_sudden_death()
  require mistake is :score(_, _) | :correct(_, _)

  claim if game.tried(mistake, now) is some(won) and won.is_over() {
    won.tried(:correct(game.score, none), later) == game.tried(:stop_clock, now)
  }
}

spec fn Game.tried(self, action: Action, now: Moment) -> Game? {
  @after(action, now) catch _ { return none }
}

// The game once an operator has set the clock of the period that began last, and the jump that this
// made. Returns none if that period has ended and is only set to its end, which changes nothing.
pub fn Game.with_clock(self, stage: Stage, clock: Duration, now: Moment) -> (Game, ClockJump)? {
  require clock >= 0s
  spec before = @at(now)
  claim never panics

  // It's refused for the first of these reasons that applies, and for no other.
  claim if before.phase is :not_started or before.is_called_off_unplayed {
    fails Refusal.not_started
  } else if before.last_period() is some(period) {
    if period.is_sudden_death() and @score.home != @score.away {
      fails Refusal.game_over
    } else if period.stage != stage {
      fails Refusal.wrong_period
    } else if clock > period.length() {
      fails Refusal.clock_out_of_range
    } else {
      succeeds
    }
  } else {
    fails Refusal.game_over
  }

  // The period is then in progress, unless it's set to its end. If it had ended already, that
  // changes nothing.
  claim if succeeds and before.last_period() is some(period) {
    match result {
      some((game, _)) => (game.phase is :playing(_)) == (clock != end_of(period))
        and (before.phase is :playing(_) or game.phase is :playing(_))
      none => before.phase is not :playing(_) and clock == end_of(period)
    }
  }

  // It shows exactly that value, by the version that it began with, and the jump says so. The
  // score stays as it was, and so does an edit that had reached the game.
  claim if succeeds and result is some((game, jump)) {
    before.last_period() is some(period)
      and game.last_period() is some(set)
      and set.stage == period.stage
      and set.version == period.version
      and set.clock(now) == clock
      and jump == ClockJump { stage, from: period.clock(now), to: clock }
      and game.score == @score
      and game.latest == @latest
  }

  // A running clock runs on from there. One that was stopped, or had ended, stands still.
  claim if succeeds and result is some((game, _)) and game.phase is :playing(set) {
    if before.phase is :playing(period) and period.running_since is not none {
      every later: Moment {
        if later >= now {
          set.elapsed(later) == min(set.elapsed(now) + (later - now), set.length())
        }
      }
    } else {
      set.running_since is none
    }
  }

  // A period that's set to its end has just run out, and the usual rules decide what follows.
  claim if succeeds
      and result is some((game, _))
      and game.phase is :on_break(last) | :finished(last) {
    last.at == now
      and (every later: Moment { last.period.elapsed(later) == last.period.length() })
      and game.is_rightly_decided()
  }

  game = @at(now)
  if game.phase is :not_started or game.is_called_off_unplayed { fail Refusal.not_started }
  period = game.last_period() else fail Refusal.game_over
  if period.is_sudden_death() and game.score.home != game.score.away { fail Refusal.game_over }
  if period.stage != stage { fail Refusal.wrong_period }
  if clock > period.length() { fail Refusal.clock_out_of_range }

  jump = ClockJump { stage, from: period.clock(now), to: clock }
  is_in_progress = game.phase is :playing(_)
  set = period.set_to(clock, now)
  if set.played < set.length() {
    phase = Phase.playing(if is_in_progress { set } else { set.stopped(now) })
    return (Game { ..game, phase }, jump)
  }

  if not is_in_progress { return none }
  (decide(Ended { period: set.stopped(now), at: now }, game.latest, game.score), jump)
}

// What a period's clock shows once its time has run out.
spec fn end_of(period: Period) -> Duration {
  if period.version.preset.direction is :down { 0s } else { period.length() }
}

// A period that's ended by a mistyped time can always be put back, until something else is done.
// However much later that is, it leaves the game just as if the clock had been stopped instead.
pub proof fn mistyped_end_costs_nothing(game: Game, now: Moment, later: Moment) {
  require game.at(now).phase is :playing(_)

  claim if game.at(now).phase is :playing(period) {
    game.tried_setting(period.stage, end_of(period), now) is some(ended)
      and ended.phase is not :playing(_)
      and ended.tried_setting(period.stage, period.clock(now), later)
        == game.tried(:stop_clock, now)
  }
}

spec fn Game.tried_setting(self, stage: Stage, clock: Duration, now: Moment) -> Game? {
  if clock < 0s { return none }
  (game, _) = try (@with_clock(stage, clock, now) catch _ { return none })
  game
}

// An edit that's waiting for the break isn't in force yet.
fn Game.version_in_force(self) -> Version {
  if @phase is :playing(period) { period.version } else { @latest }
}

fn Game.period_in_progress(self) -> Period {
  :playing(period) = @phase else fail Refusal.no_period_in_progress
  period
}

fn Game.with_score(self, score: Score, now: Moment) -> Game {
  match @phase {
    :not_started => fail Refusal.not_started
    :playing(period) if period.is_sudden_death() and score.home != score.away => {
      Game { ..self, score, phase: :finished(Ended { period: period.stopped(now), at: now }) }
    }
    :playing(_) => Game { ..self, score }
    // A score on the horn is entered during the break, and may leave no need for overtime.
    :on_break(last) => decide(last, @latest, score)
    :finished(_) | :called_off => fail Refusal.game_over
  }
}

// A score on the final horn is entered after the game has finished. If it turns out that regulation
// ended level, the game gets its overtime. If the score that ended sudden death is taken back, the
// overtime goes on from where its clock stopped.
fn Game.with_final_score(self, last: Ended, score: Score) -> Game {
  proved require @phase is :finished(_)

  period = last.period.stopped(last.at)
  if period.is_sudden_death() and period.played < period.length() and score.home == score.away {
    return Game { ..self, score, phase: :playing(period) }
  }

  needs_overtime = stage_after(last.period.stage, @latest.preset, score) == :overtime
  Game { ..self, score, phase: if needs_overtime { :on_break(last) } else { :finished(last) } }
}

fn Score.plus(self, side: Side, points: PointsScored) -> Score {
  match side {
    :home => Score { ..self, home: Points.of(@home + points) else fail Refusal.score_too_high }
    :away => Score { ..self, away: Points.of(@away + points) else fail Refusal.score_too_high }
  }
}
