// Compares the scoreboard with a plain one that ticks once a second, as a clock on the wall would.
import ./game { Action, Score, Side }
import ./period { Stage }
import ./preset { Direction, Overtime, Preset }

// Everything is tiny, so that a few steps get through a whole game.
type Few = Int where 1 <= it <= 3
type Reading = Int where 0 <= it <= 4  // on the clock, in seconds
type Extra = no_overtime | timed | sudden_death
data Rules { periods: Few, seconds: Few, direction: Direction, extra: Extra }

// Overtime lasts a second longer than a period. The break after period n lasts n seconds, and the
// one before overtime lasts 4.
fn Rules.preset(self) -> Preset {
  overtime = Overtime {
    seconds: @seconds + 1,
    break_seconds: 4,
    sudden_death: @extra is :sudden_death,
  }

  breaks: List<preset.BreakSeconds> = [1, 2]
  Preset {
    name: "Tiny",
    periods: @periods,
    period_seconds: @seconds,
    direction: @direction,
    break_seconds: breaks[..@periods - 1],
    overtime: if @extra is :no_overtime { none } else { overtime },
  }
}

type Step =
  | begin
  | begin_and_wait(Few)
  | stop
  | start
  | goal(Side)
  | correct(leader: Side?)                     // to 1-0, 0-1 or 0-0
  | set_clock(period: Few?, seconds: Reading)  // none is overtime
  | wait(Few)
  | save(Rules, may_cut_short: Bool)
  | switch_to(preset: Few, Rules, may_cut_short: Bool)

data Model {
  saved: Rules,
  in_play: Rules,
  given_preset: Few = 1,  // the one whose rules are `saved`
  preset_in_play: Few = 1,
  status: Status = :not_started,
  period: Int = 0,
  is_overtime: Bool = false,
  seconds: Int = 0,  // into the period or the break
  lead: Int = 0,
  has_run_out: Bool = false,     // the period that began last
  jumps: List<(Int, Int)> = [],  // from and to
}

fn Model.is_in_period(self) -> Bool { @status is :running | :stopped }

fn Model.length(self) -> Int {
  @in_play.seconds + if @is_overtime { 1 } else { 0 }
}

// What the clock of the period that began last shows.
fn Model.clock(self) -> Int {
  played = if @has_run_out { @length() } else { @seconds }
  if @in_play.direction is :up { played } else { @length() - played }
}

fn Model.finish_if_nothing_follows(edit self) {
  has_overtime = @saved.extra is not :no_overtime and @lead == 0
  if @status is :on_break and (@is_overtime or (@period >= @saved.periods and not has_overtime)) {
    @status = :finished
  }
}

fn Model.begin(edit self) {
  if @status is not :not_started | :on_break { return }
  @is_overtime = @period >= @saved.periods
  @period += 1
  @in_play = @saved
  @preset_in_play = @given_preset
  @seconds = 0
  @has_run_out = false
  @status = :running
}

fn Model.tick(edit self) {
  if @status is :running or (@status is :on_break | :finished and @has_run_out) { @seconds += 1 }
  if @status is :running and @seconds == @length() { @run_out() }
}

fn Model.run_out(edit self) {
  @status = :on_break
  @seconds = 0
  @has_run_out = true
  @finish_if_nothing_follows()
}

fn Model.set_clock(edit self, period: Few?, clock: Int) {
  is_won = @is_overtime and @in_play.extra is :sudden_death and @lead != 0
  is_last = if period is some(number) {
    not @is_overtime and number == @period
  } else {
    @is_overtime
  }

  if @status is :not_started or is_won or not is_last or clock > @length() { return }

  is_its_end = clock == if @in_play.direction is :up { @length() } else { 0 }
  if is_its_end and not @is_in_period() { return }
  @jumps.push((@clock(), clock))
  if is_its_end { return @run_out() }
  if not @is_in_period() { @status = :stopped }
  @has_run_out = false
  @seconds = if @in_play.direction is :up { clock } else { @length() - clock }
}

fn Model.correct(edit self, lead: Int) {
  if @status is :not_started { return }
  @lead = lead
  if @is_overtime and @in_play.extra is :sudden_death and not @has_run_out {
    if lead != 0 { @status = :finished } else if @status is :finished { @status = :stopped }
  } else if @status is :finished and lead == 0 {
    @status = :on_break  // It finishes again unless it's owed its overtime.
  }
}

fn Model.is_cut_short_by(self, rules: Rules) -> Bool {
  if @status is :not_started or @is_overtime { return false }
  loses_a_period = [1, 2, 3].any(it => @period < it <= @saved.periods and it > rules.periods)
  removes_overtime = @saved.extra is not :no_overtime and rules.extra is :no_overtime
  loses_a_period or removes_overtime
}

fn Model.apply(edit self, step: Step) {
  match step {
    :begin | :begin_and_wait(_) => @begin()
    :stop => if @is_in_period() { @status = :stopped }
    :start => if @is_in_period() { @status = :running }
    :goal(side) => if @status is not :not_started | :finished {
      @lead += if side is :home { 1 } else { -1 }
      if @is_overtime and @in_play.extra is :sudden_death { @status = :finished }
    }
    :correct(leader) => @correct(if leader is none { 0 } else if leader == :home { 1 } else { -1 })
    :set_clock(period, seconds) => @set_clock(period, seconds)
    :wait(_) => {}
    :save(rules, may_cut_short) => {
      if @status is not :finished and (may_cut_short or not @is_cut_short_by(rules)) {
        @saved = rules
      }
    }
    :switch_to(preset, rules, may_cut_short) => {
      if @status is :finished or preset == @given_preset { return }
      if @is_cut_short_by(rules) and not may_cut_short { return }
      @given_preset = preset
      @saved = rules
    }
  }

  @finish_if_nothing_follows()
}

fn Model.check(self, shown: GameView) {
  expect shown.status == @status and shown.score.home - shown.score.away == @lead
  is_waiting = @status is :not_started | :on_break
  expect shown.preset.rules == if is_waiting { @saved.preset() } else { @in_play.preset() }
  expect shown.preset.id == "{if is_waiting { @given_preset } else { @preset_in_play }}"
  if not is_waiting { expect shown.period?.clock_ms == @clock() * 1000 }
  if @is_in_period() {
    expect shown.period?.number == if @is_overtime { none } else { some(@period) }
    expect (shown.pending_preset else shown.preset).rules == @saved.preset()
    expect (shown.pending_preset else shown.preset).id == "{@given_preset}"
  }

  // Anyone who reads the deciding rules can see why there's nothing more to play.
  expect (shown.deciding_preset is not none) == (@status is :finished and not @is_overtime)
  if shown.deciding_preset is some(deciding) {
    expect deciding.id == "{@given_preset}" and deciding.rules == @saved.preset()
    expect deciding.rules.periods <= @period and (deciding.rules.overtime is none or @lead != 0)
  }

  break_length = if @period < @saved.periods { @period } else { 4 }
  break_left = max(break_length - @seconds, 0) * 1000
  expect shown.break_left_ms == if @status is :on_break { some(break_left) } else { none }
}

fn game_after(game: Game, step: Step, now: Moment, edit jumps: List<(Int, Int)>) -> Game {
  action: Action = match step {
    :begin | :begin_and_wait(_) => :begin_period
    :stop => :stop_clock
    :start => :start_clock
    :goal(side) => :score(side, 1)
    :correct(none) => :correct(Score {}, none)
    :correct(some(:home)) => :correct(Score { home: 1 }, none)
    :correct(some(:away)) => :correct(Score { away: 1 }, none)
    :set_clock(period, seconds) => {
      stage: Stage = if period is some(number) { :regulation(number) } else { :overtime }
      outcome = game.with_clock(stage, seconds * 1s, now) catch _ { none }
      (set, jump) = outcome else return game
      jumps.push((jump.from.seconds(), jump.to.seconds()))
      return set
    }
    :wait(_) => return game
    :save(rules, may_cut_short) => {
      version = Version { ..game.latest, number: game.latest.number + 1, preset: rules.preset() }
      return game.with_version(version, now, may_cut_short) catch _ { game }
    }
    :switch_to(preset, rules, may_cut_short) => {
      version = Version { preset_id: "{preset}", number: 1, preset: rules.preset() }
      return (game.switched_to(version, now, may_cut_short) catch _ { none }) else game
    }
  }

  // A refusal leaves the game as it was, and the comparison notices if the model went on.
  game.after(action, now) catch _ { game }
}

test "the scoreboard agrees with one that ticks" (first: Rules, steps: List<Step>) {
  var model = Model { saved: first, in_play: first }, now = Moment.epoch()
  var played = Game(Version { preset_id: "1", number: 1, preset: first.preset() })
  var jumps = List<(Int, Int)>()
  for step in steps {
    model.apply(step)
    played = game_after(played, step, now, edit jumps)
    expect jumps == model.jumps
    model.check(GameView("game", played, now))

    :wait(seconds) | :begin_and_wait(seconds) = step else continue
    for _ in 0..seconds {
      model.tick()
      now += 1s
      model.check(GameView("game", played, now))
    }
  }
}
