// A game as it was stored before its versions said which preset they were of. It could only have
// one preset then, whose id was stored beside it.
part of game

data SavedGameV1 { preset_id: Text, game: GameV1 }
pub SavedGameV1 is store.Row

// Its claims are Game's, so that the upgrade keeps them. None depends on the preset's id.
type GameV1 {
  latest: SavedPreset,
  phase: PhaseV1 = :not_started,
  score: Score = Score {},
  is_called_off_unplayed: Bool = false,
}
  claim if @phase is :playing(period) and period.of("").is_sudden_death() {
    @score.home == @score.away
  }

  claim if @phase is :playing(period) { period.played < period.of("").length() }
  claim if @phase is :on_break(last) {
    stage_after(last.period.stage, @latest.preset, @score) is not none
  }

  claim if @is_called_off_unplayed { @phase is :called_off }

pub GameV1 is store.Row

type PhaseV1 = not_started | playing(PeriodV1) | on_break(EndedV1) | finished(EndedV1) | called_off
data EndedV1 { period: PeriodV1, at: Moment }

data PeriodV1 {
  stage: Stage,
  version: SavedPreset,
  played: Duration = 0s,
  running_since: Moment? = none,
} where played >= 0s and (stage is not :overtime or version.preset.overtime is not none)

fn GameV1.of(self, preset_id: Str) -> Game {
  Game {
    latest: Version(preset_id, @latest),
    phase: match @phase {
      :not_started => :not_started
      :playing(period) => :playing(period.of(preset_id))
      :on_break(last) => :on_break(last.of(preset_id))
      :finished(last) => :finished(last.of(preset_id))
      :called_off => :called_off
    },
    score: @score,
    is_called_off_unplayed: @is_called_off_unplayed,
  }
}

fn EndedV1.of(self, preset_id: Str) -> Ended { Ended { period: @period.of(preset_id), at: @at } }

fn PeriodV1.of(self, preset_id: Str) -> Period {
  Period {
    stage: @stage,
    version: Version(preset_id, @version),
    played: @played,
    running_since: @running_since,
  }
}
