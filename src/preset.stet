// A sport's rules. These types are both what's stored and what operators send.
import json { Json }
import ./name { Name }

const seconds_in_a_day = 86_400

pub type PeriodCount = Int where 1 <= it <= 100
pub type PeriodSeconds = Int where 1 <= it <= seconds_in_a_day
pub type BreakSeconds = Int where 0 <= it <= seconds_in_a_day

pub type Direction = up | down

// `break_seconds` is the break between regulation and overtime.
pub data Overtime { seconds: PeriodSeconds, break_seconds: BreakSeconds, sudden_death: Bool }

pub data Preset {
  name: Name,
  periods: PeriodCount,
  period_seconds: PeriodSeconds,
  direction: Direction,
  break_seconds: List<BreakSeconds>,  // in order, so that half time can be longer than the rest
  overtime: Overtime? = none,
} where break_seconds.size == periods - 1, "needs one break between each two periods"

pub Preset is Json { writes_null = true }

// The length of the break after this regulation period, or none if no period can follow it.
pub fn Preset.break_after(self, period: PeriodCount) -> BreakSeconds? {
  if period < @periods { @break_seconds[period - 1] } else { @overtime?.break_seconds }
}

// A preset as it was once saved. The first is number 1, and each edit adds one.
pub data SavedPreset { number: Int, preset: Preset }

// A copy that's been taken out of the library, so it says which preset it's of.
pub data Version { preset_id: Text, number: Int, preset: Preset }

pub fn Version.new(preset_id: Str, saved: SavedPreset) -> Version {
  // The store's rules call this too, so they wouldn't notice a slip here.
  claim result.preset_id == preset_id
    and result.number == saved.number
    and result.preset == saved.preset

  Version { preset_id, number: saved.number, preset: saved.preset }
}

pub data PresetView is Json { id: Text, version: Int, rules: Preset }

pub fn PresetView.new(version: Version) -> PresetView {
  PresetView { id: version.preset_id, version: version.number, rules: version.preset }
}
