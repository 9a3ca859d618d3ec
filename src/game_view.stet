// A game as displays and operators are shown it.
import json { Json }
import ./game { Game, Score }
import ./period { Period }
import ./preset { PresetView, Version }

pub type Status = not_started | running | stopped | on_break | finished | called_off

// `number` is null in overtime.
pub data PeriodView { number: Int?, is_overtime: Bool, clock_ms: Int, length_ms: Int }

// Before a period begins, `period` and `preset` are those that it will have. The times are as of
// `as_of`, and a display ticks them on by itself.
pub data GameView {
  id: Text,
  status: Status,
  score: Score,
  period: PeriodView?,
  break_left_ms: Int?,
  preset: PresetView,
  pending_preset: PresetView?,  // an edit that's waiting for this period to end
  as_of: Moment,
}

pub GameView is Json { writes_null = true }
pub PeriodView is Json { writes_null = true }

pub fn GameView.new(id: Str, preset_id: Str, stored: Game, now: Moment) -> GameView {
  // The clock is within the length that the preset beside it gives the period.
  claim (result.period is none) == (result.status is :called_off)
  claim if result.period is some(shown) {
    0 <= shown.clock_ms <= shown.length_ms
      and if shown.is_overtime {
        result.preset.rules.overtime is some(overtime)
          and shown.length_ms == overtime.seconds * 1000
      } else {
        shown.length_ms == result.preset.rules.period_seconds * 1000
      }
  }

  game = stored.at(now)
  period = period_to_show(game)
  GameView {
    id,
    status: status_of(game),
    score: game.score,
    period: period.map(it => PeriodView(it, now)),
    break_left_ms: game.break_left(now)?.ms(),
    preset: PresetView(preset_id, period?.version else game.latest),
    pending_preset: if has_pending_edit(game) { PresetView(preset_id, game.latest) } else { none },
    as_of: now,
  }
}

fn PeriodView.new(period: Period, now: Moment) -> PeriodView {
  PeriodView {
    number: if period.stage is :regulation(number) { number } else { none },
    is_overtime: period.stage is :overtime,
    clock_ms: period.clock(now).ms(),
    length_ms: period.length().ms(),
  }
}

fn has_pending_edit(game: Game) -> Bool {
  game.phase is :playing(period) and period.version.number != game.latest.number
}

fn period_to_show(game: Game) -> Period? {
  match game.phase {
    :not_started | :on_break(_) => game.next_period()
    :playing(period) => period
    :finished(last) => last.period
    :called_off => none
  }
}

fn status_of(game: Game) -> Status {
  match game.phase {
    :not_started => :not_started
    :playing(period) => if period.running_since is none { :stopped } else { :running }
    :on_break(_) => :on_break
    :finished(_) => :finished
    :called_off => :called_off
  }
}

// Whatever is saved during a period, the scoreboard goes on showing the same clock and rules for as
// long as that period would have lasted, and the period then ends.
pub proof fn edit_spares_the_period(game: Game, saved: Version, now: Moment, later: Moment) {
  require game.at(now).phase is :playing(_)

  spec edited = game.with_version(saved, now)
  spec (shown, unedited) = (GameView("", "", edited, later), GameView("", "", game, later))
  claim (edited.at(later).phase is :playing(_)) == (game.at(later).phase is :playing(_))
  claim if game.at(later).phase is :playing(_) {
    shown.status == unedited.status
      and shown.period == unedited.period
      and shown.preset == unedited.preset
  }

  // At the break, it shows the edit's rules.
  claim if shown.status is :on_break { shown.preset.rules == saved.preset }
}
