// One period and its clock. The clock isn't ticked: what it shows is worked out from when it was
// last started, so it stays right through a restart of the server.
import ./preset { PeriodCount, Version }

pub type Stage = regulation(PeriodCount) | overtime

// A period has its own copy of the version that it began with, and nothing replaces that.
pub data Period {
  stage: Stage,
  version: Version,
  played: Duration = 0s,  // before the clock was last started
  running_since: Moment? = none,
} where played >= 0s and (stage is not :overtime or version.preset.overtime is not none)

pub fn Period.length(self) -> Duration {
  claim result > 0s
  claim if @stage is :regulation(_) { result.ms() == @version.preset.period_seconds * 1000 }
  claim if @stage is :overtime and @version.preset.overtime is some(overtime) {
    result.ms() == overtime.seconds * 1000
  }

  Duration.from_seconds(match @stage {
    :regulation(_) => @version.preset.period_seconds
    :overtime => @version.preset.overtime?.seconds else panic("Period's `where` rules this out")
  })
}

pub fn Period.is_sudden_death(self) -> Bool {
  claim result
    == (@stage is :overtime
      and @version.preset.overtime is some(overtime)
      and overtime.sudden_death)

  @stage is :overtime and @version.preset.overtime?.sudden_death == true
}

// How much of the period has been played. `now` can be before the clock was started, if the
// machine's time has been set back.
pub fn Period.elapsed(self, now: Moment) -> Duration {
  claim 0s <= result <= @length()

  running = if @running_since is some(since) and now > since { now - since } else { 0s }
  min(@played + running, @length())
}

// What the scoreboard's clock shows.
pub fn Period.clock(self, now: Moment) -> Duration {
  claim 0s <= result <= @length()
  claim @version.preset.direction is :up or result + @elapsed(now) == @length()
  claim @version.preset.direction is :down or result == @elapsed(now)

  match @version.preset.direction {
    :up => @elapsed(now)
    :down => @length() - @elapsed(now)
  }
}

// When the period's time ran out, or none if it hasn't yet.
pub fn Period.ran_out_at(self, now: Moment) -> Moment? {
  since = try @running_since
  if @elapsed(now) == @length() { since + (@length() - @played) } else { none }
}

pub fn Period.started(self, now: Moment) -> Period {
  // It goes on from where it stood, and counts all the time that passes until the period is over.
  claim every later: Moment {
    if later >= now {
      result.elapsed(later) == min(@elapsed(now) + (later - now), @length())
    }
  }

  Period { ..self, played: @elapsed(now), running_since: now }
}

pub fn Period.stopped(self, now: Moment) -> Period {
  claim every later: Moment { result.clock(later) == @clock(now) }

  Period { ..self, played: @elapsed(now), running_since: none }
}

// The period with its clock showing `clock`. One that's running runs on from there.
pub fn Period.set_to(self, clock: Duration, now: Moment) -> Period {
  require 0s <= clock <= @length()
  claim result.clock(now) == clock

  played = match @version.preset.direction {
    :up => clock
    :down => @length() - clock
  }

  Period { ..self, played, running_since: if @running_since is none { none } else { now } }
}
