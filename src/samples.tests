// Presets for the tests.
import ./preset { Overtime, Preset }

pub const hockey: Preset = Preset {
  name: "Hockey",
  periods: 3,
  period_seconds: 1200,
  direction: :down,
  break_seconds: [600, 900],
  overtime: Overtime { seconds: 300, break_seconds: 60, sudden_death: true },
}

pub const soccer: Preset = Preset {
  name: "Soccer",
  periods: 2,
  period_seconds: 1500,
  direction: :up,
  break_seconds: [300],
}

pub const senior: Preset = Preset { ..hockey, name: "Senior hockey", break_seconds: [600, 600] }

pub const junior: Preset = Preset {
  name: "Junior hockey",
  periods: 3,
  period_seconds: 900,
  direction: :up,
  break_seconds: [300, 300],
}
