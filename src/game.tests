import bytes
import ./preset { Overtime }
import ./samples { hockey, soccer }

// A game, and the time that it has reached.
data Play { game: Game, now: Moment = Moment.epoch() }

fn Play.new(preset: Preset) -> Play {
  Play { game: Game(Version { preset_id: "1", number: 1, preset }) }
}

fn Play.act(edit self, action: Action) { @game = @game.after(action, @now) }

fn Play.save(edit self, preset: Preset, may_cut_short: Bool = false) {
  @game = @game.with_version(
    Version { ..@game.latest, number: @game.latest.number + 1, preset },
    @now,
    may_cut_short,
  )
}

// To version 1 of the preset with this id. The game began by "1".
fn Play.switch_to(edit self, preset_id: Str, preset: Preset, may_cut_short: Bool = false) {
  version = Version { preset_id, number: 1, preset }
  if @game.switched_to(version, @now, may_cut_short) is some(game) { @game = game }
}

fn Play.set_clock(edit self, stage: Stage, clock: Duration) {
  if @game.with_clock(stage, clock, @now) is some((game, _)) { @game = game }
}

fn Play.wait(edit self, time: Duration) { @now += time }

fn Play.phase(self) -> Phase { @game.at(@now).phase }

fn Play.play_periods(edit self, count: Int) {
  for _ in 0..count {
    @act(:begin_period)
    @wait(1h)
  }
}

test "a period ends when its time runs out, and the next waits for the operator" {
  var play = Play(soccer)
  play.act(:begin_period)
  play.wait(25m - 1ms)
  expect play.phase() is :playing(_)
  expect play.act(:begin_period) fails Refusal.period_in_progress

  play.wait(1ms)
  expect play.phase() is :on_break(_)
  expect play.act(each(Action.start_clock, :stop_clock)) fails Refusal.no_period_in_progress

  play.wait(24h)
  play.act(:begin_period)
  expect play.phase() is :playing(period) and period.stage == :regulation(2)
}

test "a level game is a draw if the preset has no overtime" {
  var play = Play(soccer)
  play.play_periods(2)
  expect play.phase() is :finished(_)
  expect play.act(:begin_period) fails Refusal.game_over
}

test "there's no overtime if a side is ahead, even by a score that's entered after the horn" {
  var play = Play(hockey)
  periods_before_score = each(1, 3)
  play.play_periods(periods_before_score)
  play.act(:score(each(Side.all), 1))
  play.play_periods(3 - periods_before_score)
  expect play.phase() is :finished(_)
}

test "sudden death ends at the first score, and its clock stops there" {
  var play = Play(hockey)
  play.play_periods(3)
  play.act(:begin_period)
  play.wait(2m)
  play.act(:score(:away, 1))
  play.wait(1m)
  expect play.phase() is :finished(last) and last.period.clock(play.now) == 3m
  expect play.act(:score(:home, 1)) fails Refusal.game_over
}

test "any other overtime is played to its end, and there's only one" {
  overtime = Overtime { seconds: 300, break_seconds: 0, sudden_death: false }
  var play = Play(Preset { ..soccer, overtime })
  play.play_periods(2)
  play.act(:begin_period)
  for side in Side.all { play.act(:score(side, 2)) }
  expect play.phase() is :playing(_)
  play.wait(5m)
  expect play.phase() is :finished(_) and play.game.score == Score { home: 2, away: 2 }
}

test "a score is refused before the game, after it's called off, and past the limit" {
  var play = Play(soccer)
  expect play.act(:score(:home, 1)) fails Refusal.not_started
  play.act(:begin_period)
  play.act(:score(:home, 1_000_000))
  expect play.act(:score(:home, 1)) fails Refusal.score_too_high
  play.act(:call_off)
  expect play.act(:score(:away, 1)) fails Refusal.game_over
}

test "an edit in the last period decides whether there's overtime" {
  var play = Play(hockey)
  play.play_periods(2)
  play.act(:begin_period)
  play.save(Preset { ..hockey, overtime: none }, may_cut_short: true)
  play.wait(20m)
  expect play.phase() is :finished(_)
}

test "an edit that's saved just as the game finishes doesn't restart it" {
  var play = Play(soccer)
  play.play_periods(1)
  play.act(:begin_period)
  is_in_time = each(true, false)
  play.wait(if is_in_time { 25m - 1ms } else { 25m })
  play.save(hockey)
  play.wait(1s)
  expect (play.phase() is :on_break(_)) == is_in_time
}

test "an edit that leaves fewer periods than have been played ends regulation" {
  var play = Play(hockey)
  play.play_periods(2)
  play.save(Preset { ..hockey, periods: 1, break_seconds: [] }, may_cut_short: true)
  expect play.game.next_period()?.stage == :overtime
  play.save(soccer, may_cut_short: true)
  expect play.phase() is :finished(_)
}

test "an edit is compared with one that's waiting, and not with the period's own rules" {
  var play = Play(hockey)
  play.play_periods(2)
  play.act(:begin_period)
  play.save(Preset { ..hockey, periods: 4, break_seconds: [1, 1, 1] })
  expect play.save(hockey) fails Refusal.cuts_game_short

  // What has been confirmed once needn't be confirmed again.
  play.save(soccer, may_cut_short: true)
  play.save(Preset { ..soccer, periods: 1, break_seconds: [] })
}

test "removing the overtime in the break before it needs confirming, but shortening it doesn't" {
  var play = Play(hockey)
  play.play_periods(3)
  expect play.save(Preset { ..hockey, overtime: none }) fails Refusal.cuts_game_short
  overtime = Overtime { seconds: 1, break_seconds: 0, sudden_death: false }
  play.save(Preset { ..soccer, overtime })
  expect play.game.next_period()?.stage == :overtime
}

test "sudden death stays sudden death, whatever is saved during it" {
  var play = Play(hockey)
  play.play_periods(3)
  play.act(:begin_period)
  play.save(Preset { ..soccer, periods: 5, break_seconds: [1, 1, 1, 1] })
  play.act(:score(:home, 1))
  expect play.phase() is :finished(_)
}

test "a correction can end a sudden death, and one to any level score resumes it" {
  var play = Play(hockey)
  play.play_periods(3)
  play.act(:begin_period)
  play.act(:correct(Score { home: 2, away: 2 }, none))
  expect play.phase() is :playing(_)
  play.act(:correct(Score { home: 3, away: 2 }, none))
  expect play.phase() is :finished(_)
  level = each(0, 2, 3)
  play.act(:correct(Score { home: level, away: level }, none))
  expect play.phase() is :playing(period) and period.clock(play.now + 1h) == 5m
}

test "sudden death resumes with what it had left, even a millisecond, and can do so again" {
  var play = Play(hockey)
  play.play_periods(3)
  play.act(:begin_period)
  for (played, left) in [(2m, 3m), (3m - 1ms, 1ms)] {
    play.wait(played)
    play.act(:score(:home, 1))
    play.wait(each(0s, -1h, 24h * 365))
    play.act(:correct(Score {}, none))
    play.wait(1h)
    expect play.phase() is :playing(period) and period.clock(play.now) == left
    play.act(:start_clock)
  }

  play.wait(1ms)
  play.act(:correct(Score {}, none))
  expect play.phase() is :finished(_)
}

test "a sudden death that was called off isn't resumed" {
  var play = Play(hockey)
  play.play_periods(3)
  play.act(:begin_period)
  play.act(:call_off)
  expect play.act(:correct(Score {}, none)) fails Refusal.game_over
}

test "a correction is judged by the game's own rules, and not by an edit saved after it finished" {
  var play = Play(hockey)
  play.play_periods(2)
  play.act(:score(:home, 1))
  play.play_periods(1)
  play.save(each(Preset { ..hockey, periods: 4, break_seconds: [1, 1, 1] }, soccer))
  play.act(:correct(Score { home: 1, away: 1 }, none))
  expect play.game.next_period()?.stage == :overtime
}

test "a draw isn't restarted by an edit that adds overtime, even once its score is corrected" {
  var play = Play(soccer)
  play.play_periods(2)
  play.save(Preset { ..soccer, overtime: hockey.overtime })
  play.act(:correct(Score { home: 1, away: 1 }, none))
  expect play.phase() is :finished(_)
}

test "a running clock runs on from where it's set, even if the machine's time has gone back" {
  var play = Play(hockey)
  play.act(:begin_period)
  play.wait(each(1m, -1h))
  play.set_clock(:regulation(1), 5s)
  play.wait(5s - 1ms)
  expect play.phase() is :playing(period) and period.clock(play.now) == 1ms
  play.wait(1ms)
  expect play.phase() is :on_break(_)
}

test "a period can be given back anything from a millisecond to all of its time, however late" {
  var play = Play(soccer)
  play.play_periods(2)
  play.wait(each(0s, 24h * 365))
  expect play.set_clock(:regulation(2), 25m + 1ms) fails Refusal.clock_out_of_range
  clock = each(0s, 25m - 1ms)
  play.set_clock(:regulation(2), clock)
  play.wait(1h)
  expect play.phase() is :playing(period) and period.clock(play.now) == clock
}

test "a side that's ahead after overtime stops its clock being set only in sudden death" {
  sudden_death = each(true, false)
  var play =
    Play(Preset { ..hockey, overtime: Overtime { seconds: 300, break_seconds: 0, sudden_death } })
  play.play_periods(4)
  play.act(:correct(Score { away: 1 }, none))
  if sudden_death {
    expect play.set_clock(
      each(Stage.overtime, :regulation(3)),
      each(0s, 1s, 1h),
    ) fails Refusal.game_over
  } else {
    play.set_clock(:overtime, 1s)
    expect play.phase() is :playing(_)
  }
}

test "an edit that ended the game in a break waits again if the period is reopened" {
  var play = Play(hockey)
  play.play_periods(2)
  play.save(soccer, may_cut_short: true)
  expect play.phase() is :finished(_)
  play.set_clock(:regulation(2), 20m)
  expect play.phase() is :playing(period) and period.version.preset == hockey
  play.set_clock(:regulation(2), 0s)
  expect play.phase() is :finished(_)
}

test "a game that's called off before its first period has still not started" {
  var play = Play(hockey)
  periods = each(0, 1)
  play.play_periods(periods)
  play.act(:call_off)
  play.save(soccer)
  if periods == 0 {
    expect play.set_clock(:regulation(1), 1s) fails Refusal.not_started
  } else {
    expect play.set_clock(:regulation(1), 1s) fails Refusal.game_over
  }
}

test "a switch is accepted until the moment that the game finishes" {
  var play = Play(soccer)
  play.play_periods(1)
  play.act(:begin_period)
  play.wait(25m - 1ms)
  play.switch_to("2", Preset { ..soccer, name: "Football" })
  play.wait(1ms)
  expect play.switch_to(each("1", "2", "3"), hockey) fails Refusal.game_over
}

test "a switch needs confirming if it leaves nothing to follow, or only an overtime" {
  var play = Play(hockey)
  play.play_periods(2)
  overtime = each(none, hockey.overtime)
  expect play.switch_to("2", Preset { ..soccer, overtime }) fails Refusal.cuts_game_short
  play.switch_to("2", Preset { ..soccer, overtime }, may_cut_short: true)
  expect play.game.is_over() == (overtime is none)
}

test "sudden death stays sudden death after a switch, even once it's resumed" {
  var play = Play(hockey)
  play.play_periods(3)
  play.act(:begin_period)
  play.switch_to("2", soccer)
  play.act(:score(:home, 1))
  expect play.phase() is :finished(_)
  play.act(:correct(Score {}, none))
  expect play.phase() is :playing(period) and period.version.preset_id == "1"
  expect play.game.latest.preset_id == "2"
}

test "a game that was stored beside its preset's id is read with that id in each of its versions" {
  (first, edited) =
    (SavedPreset { number: 1, preset: hockey }, SavedPreset { number: 2, preset: soccer })
  (at, stage, score) = (Moment.epoch() + 1h, Stage.regulation(1), Score { home: 2, away: 1 })
  old_period = PeriodV1 { stage, version: first, played: 1m, running_since: at }
  period = Period { stage, version: Version("hockey", first), played: 1m, running_since: at }
  (old_end, end) = (EndedV1 { period: old_period, at }, Ended { period, at })
  (old_phase, phase, is_called_off_unplayed) = each(
    (PhaseV1.not_started, Phase.not_started, false),
    (PhaseV1.playing(old_period), Phase.playing(period), false),
    (PhaseV1.on_break(old_end), Phase.on_break(end), false),
    (PhaseV1.finished(old_end), Phase.finished(end), false),
    (PhaseV1.called_off, Phase.called_off, false),
    (PhaseV1.called_off, Phase.called_off, true),
  )

  var cell = List<u8>()
  game = GameV1 { latest: edited, phase: old_phase, score, is_called_off_unplayed }
  bytes.write_row(SavedGameV1 { preset_id: "hockey", game }, edit cell)
  expect bytes.read_row<Game>(cell)
    == Game { latest: Version("hockey", edited), phase, score, is_called_off_unplayed }
}
