import ./preset { Preset }
import ./samples { hockey, soccer }

const noon = Moment.from_seconds(1_800_014_400)

fn begun(preset: Preset, stage: Stage = :regulation(1)) -> Period {
  Period { stage, version: Version { preset_id: "1", number: 1, preset } }.started(noon)
}

test "a countdown stops at zero" {
  period = begun(hockey)
  expect period.clock(noon) == 20m and period.clock(noon + 90s) == 18m + 30s
  expect period.clock(noon + 20m - 1ms) == 1ms
  expect period.clock(noon + each(20m, 21m, 24h * 365_000)) == 0s
}

test "a count-up stops at the end" {
  period = begun(soccer)
  expect period.clock(noon) == 0s and period.clock(noon + 90s) == 90s
  expect period.clock(noon + each(25m, 26m, 24h * 365_000)) == 25m
}

test "overtime has its own length" { expect begun(hockey, :overtime).clock(noon + 1m) == 4m }

test "time doesn't count while the clock is stopped" {
  period = begun(hockey).stopped(noon + 5m)
  expect period.clock(noon + 1h) == 15m and period.ran_out_at(noon + 1h) is none

  resumed = period.started(noon + 1h)
  expect resumed.ran_out_at(noon + 75m - 1ms) is none
  expect resumed.ran_out_at(noon + each(75m, 9h)) == noon + 75m
}

test "a machine whose time is set back doesn't take the clock out of range" {
  expect begun(hockey).clock(noon - 1h) == 20m and begun(soccer).clock(noon - 1h) == 0s
}
