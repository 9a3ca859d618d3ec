// The routes with which operators set a game's clock, and see who has set it.
import error
import json { Json }
import server/http { Request, Response, SignedIn }
import server/members { Members }
import server/private_rows { Private }
import server/verbs { Verbs }
import ./access
import ./game_changes
import ./game_view { GameView }
import ./paging { Page, Wanted }
import ./period { Stage }
import ./preset { PeriodCount }
import ./state { ClockCorrection, database }

const max_corrections_per_game = 1_000

pub fn add_routes(edit router: http.Router<Text>) {
  router.write("PUT /venues/:venue/games/:id/clock", set)
  router.read("GET /venues/:venue/games/:id/clock-corrections", list)
}

// A period as it's sent, which is its number or "overtime".
type PeriodName = number(PeriodCount) | word(PeriodWord)
type PeriodWord = overtime
PeriodName is Json { tag = :untagged }

fn PeriodName.new(stage: Stage) -> PeriodName {
  match stage {
    :regulation(number) => :number(number)
    :overtime => :word(:overtime)
  }
}

fn PeriodName.stage(self) -> Stage {
  match self {
    :number(number) => :regulation(number)
    :word(:overtime) => :overtime
  }
}

type ClockMs = Int where it >= 0
data NewClock is Json { period: PeriodName, clock_ms: ClockMs }

fn set(caller: SignedIn<Text>, request: Request, venue: Str, id: Str, new: NewClock) -> Response {
  database.write(request, caller, (state, tx) => {
    viewer = access.writer_for(state, tx, venue)
    var game = game_changes.game_to_change(state, viewer, id)
    (stage, clock) = (new.period.stage(), Duration.from_ms(new.clock_ms))
    if game_changes.apply_clock(game, stage, clock, tx.now) is some((changed, jump)) {
      place = state.corrections.count_under((venue, id))
      if place >= max_corrections_per_game { fail error.conflict(code: "too_many_corrections") }

      game = changed
      game_changes.save_current(edit state, viewer, id, game)
      correction = ClockCorrection { jump, at: tx.now, by: tx.user_id }
      state.corrections.insert((venue, id, place), Private(venue, correction))
    }

    http.json_of(200, GameView(id, game, tx.now))
  })
}

data CorrectionView is Json {
  period: PeriodName,
  from_ms: Int,
  to_ms: Int,
  at: Moment,
  by_name: Text,
}

fn CorrectionView.new(correction: ClockCorrection, accounts: Members) -> CorrectionView {
  operator = accounts.get(correction.by) else panic("accounts are never removed")
  CorrectionView {
    period: PeriodName(correction.jump.stage),
    from_ms: correction.jump.from.ms(),
    to_ms: correction.jump.to.ms(),
    at: correction.at,
    by_name: operator.name,
  }
}

// Oldest first. It has operators' addresses, so it isn't for displays.
fn list(caller: SignedIn<Text>, venue: Str, id: Str, wanted: Wanted) -> Page<CorrectionView> {
  // The accounts are read second, so that they include every operator in the state.
  state = database.state()
  accounts = database.members()
  viewer = access.viewer_for(state, accounts, caller, venue)
  _ = viewer.game(state, id)
  rows = state.corrections.all().under((venue, id))
  Page(rows.page(wanted.from, wanted.limit, (_, row) => CorrectionView(viewer.open(row), accounts)))
}
