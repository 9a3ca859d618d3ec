// A game as displays and operators are shown it.
import json { Json }
import ./game { Game, Score }
import ./period { Period, Stage }
import ./preset { Preset, PresetView, Version }

pub type Status = not_started | running | stopped | on_break | finished | called_off

// `number` is null in overtime.
pub data PeriodView { number: Int?, is_overtime: Bool, clock_ms: Int, length_ms: Int }

// Before a period begins, `period` and `preset` are those that it will have. The times are as of
// `as_of`, and a display ticks them on by itself.
pub data GameView {
  id: Text,
  status: Status,
  score: Score,
  period: PeriodView?,
  break_left_ms: Int?,
  preset: PresetView,
  pending_preset: PresetView?,   // an edit or a switch that's waiting for this period to end
  deciding_preset: PresetView?,  // the one by which nothing follows, if it finished in regulation
  as_of: Moment,
}

pub GameView is Json { writes_null = true }
pub PeriodView is Json { writes_null = true }

pub fn GameView.new(id: Str, stored: Game, now: Moment) -> GameView {
  spec current = stored.at(now)
  claim never panics
  claim result.id == id and result.as_of == now
  claim result.score == stored.score
  claim match current.phase {
    :not_started => result.status is :not_started
    :playing(period) => result.status
      == if period.running_since is none { :stopped } else { :running }
    :on_break(_) => result.status is :on_break
    :finished(_) => result.status is :finished
    :called_off => result.status is :called_off
  }

  // It shows the period that's being played, or else the last one, or the next with no time played.
  // A game that was called off has only its rules to show.
  claim match current.phase {
    :playing(period) => result.shows(period, now)
    :finished(last) => result.shows(last.period, now)
    :not_started | :on_break(_) => current.next_period() is some(next) and result.shows(next, now)
    :called_off => is_view_of(result.preset, stored.latest)
  }

  // An edit or a switch is shown as pending for just as long as it waits.
  claim if current.phase is :playing(period) and period.version != stored.latest {
    result.pending_preset is some(pending) and is_view_of(pending, stored.latest)
  } else {
    result.pending_preset is none
  }

  // A game that finished with no overtime shows the rules that decided so, and no other game does.
  claim result.shows_what_decided(current)

  // A break counts down in real time from the end of the period, and rests at zero.
  claim (result.break_left_ms is not none) == (result.status is :on_break)
  claim if current.phase is :on_break(last) and result.break_left_ms is some(left) {
    break_seconds(result.preset.rules, last.period.stage) is some(seconds)
      and 0 <= left <= seconds * 1000
      and (now < last.at or left == max(seconds * 1s - (now - last.at), 0s).ms())
  }

  // The clock is within the length that the preset beside it gives the period.
  claim (result.period is none) == (result.status is :called_off)
  claim if result.period is some(shown) {
    0 <= shown.clock_ms <= shown.length_ms
      and if shown.is_overtime {
        result.preset.rules.overtime is some(overtime)
          and shown.length_ms == overtime.seconds * 1000
      } else {
        shown.length_ms == result.preset.rules.period_seconds * 1000
      }
  }

  game = stored.at(now)
  period = period_to_show(game)
  GameView {
    id,
    status: status_of(game),
    score: game.score,
    period: period.map(it => PeriodView(it, now)),
    break_left_ms: game.break_left(now)?.ms(),
    preset: PresetView(period?.version else game.latest),
    pending_preset: if has_pending_version(game) { PresetView(game.latest) } else { none },
    deciding_preset: if has_finished_in_regulation(game) { PresetView(game.latest) } else { none },
    as_of: now,
  }
}

spec fn GameView.shows(self, period: Period, now: Moment) -> Bool {
  shown = @period else return false
  played = period.elapsed(now)
  clock = if @preset.rules.direction is :up { played } else { period.length() - played }
  is_view_of(@preset, period.version) and shown.clock_ms == clock.ms() and match period.stage {
    :regulation(number) => not shown.is_overtime and shown.number == number
    :overtime => shown.is_overtime and shown.number is none
  }
}

// Unless this is opaque, the store's proofs get lost in it.
spec fn GameView.shows_what_decided(self, game: Game) -> Bool {
  opaque
  if game.phase is :finished(last) and last.period.stage is not :overtime {
    @deciding_preset is some(deciding) and is_view_of(deciding, game.latest)
  } else {
    @deciding_preset is none
  }
}

spec fn is_view_of(shown: PresetView, version: Version) -> Bool {
  shown.id == version.preset_id
    and shown.version == version.number
    and shown.rules == version.preset
}

// The break that follows a period. This doesn't call `Preset.break_after`, which it checks.
spec fn break_seconds(rules: Preset, after: Stage) -> Int? {
  :regulation(number) = after else return none
  if number < rules.periods { return rules.break_seconds[number - 1] }
  overtime = try rules.overtime
  overtime.break_seconds
}

fn PeriodView.new(period: Period, now: Moment) -> PeriodView {
  PeriodView {
    number: if period.stage is :regulation(number) { number } else { none },
    is_overtime: period.stage is :overtime,
    clock_ms: period.clock(now).ms(),
    length_ms: period.length().ms(),
  }
}

fn has_pending_version(game: Game) -> Bool {
  game.phase is :playing(period) and period.version != game.latest
}

fn has_finished_in_regulation(game: Game) -> Bool {
  game.phase is :finished(last) and last.period.stage is :regulation(_)
}

fn period_to_show(game: Game) -> Period? {
  match game.phase {
    :not_started | :on_break(_) => game.next_period()
    :playing(period) => period
    :finished(last) => last.period
    :called_off => none
  }
}

fn status_of(game: Game) -> Status {
  match game.phase {
    :not_started => :not_started
    :playing(period) => if period.running_since is none { :stopped } else { :running }
    :on_break(_) => :on_break
    :finished(_) => :finished
    :called_off => :called_off
  }
}

// Whatever an edit or a switch gives a game during a period, the scoreboard goes on showing the
// same clock and rules for as long as that period would have lasted, and the period then ends.
pub proof fn new_rules_spare_the_period(game: Game, given: Version, now: Moment, later: Moment) {
  require game.at(now).phase is :playing(_)

  spec changed = game.with_version(given, now, may_cut_short: true)
  spec (shown, unchanged) = (GameView("", changed, later), GameView("", game, later))
  claim (changed.at(later).phase is :playing(_)) == (game.at(later).phase is :playing(_))
  claim if game.at(later).phase is :playing(_) {
    shown.status == unchanged.status
      and shown.period == unchanged.period
      and shown.preset == unchanged.preset
  }

  // At the break, it shows the new rules.
  claim if shown.status is :on_break { shown.preset.rules == given.preset }
}
