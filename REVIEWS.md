# Reviews

## 2027-01-07, at df7b3bd
**No bug was found.**

### For the owner to decide
Each of these was seen, and follows from README.md or NOTES.md, but could hurt a user. Senior and
Junior are the presets in the ticket for switching.

1. **A switch can take away later periods and the overtime without asking.** In Senior's first
   break, at 0–0, a switch to two periods with no overtime gets 200, unconfirmed. The game finishes
   as a draw after period 2, and switching back gets 409 `game_over`. The way back is to give the
   period some time, switch, and end it again, which lists two clock corrections. Should a switch
   that removes any period or the overtime need confirming?
2. **A finished game can show rules that didn't decide it.** In Senior's period 3, at 1–0, switch to
   Junior, confirmed, and end the period. Correct the score to 1–1. The game is `finished`, level,
   and shows Senior with its overtime, and no `pending_preset`. Nothing in the reply says that Junior
   is why there's no overtime. Should a finished game also show the preset that it was last given?
3. **A wrong switch can't be undone if the game's own preset has been deleted.** Begin a game, delete
   its preset, and switch to Junior by mistake. Switching back gets 404, even while the period is
   still being played by the deleted preset. Its rules have to be typed in again.
4. **A switch during a period can't lengthen that period.** Begin by Junior, and switch to Senior at
   once. Period 1 still counts up to 900 seconds, and setting it to 1,000 gets 409
   `clock_out_of_range`. So the table has to wind the clock back by the missing five minutes, and the
   board shows a time that isn't the game's. This bears on the second open question in NOTES.md.
5. **A game's 1,000th clock correction can't be taken back.** If it ends the period by mistake,
   putting time back gets 409 `too_many_corrections`. A real game is unlikely to get there.

### What was tried
All on the built server, except the last.
- 28,800 random starts, scores, corrections, clock settings, edits and switches, against a separate
  model of README.md and NOTES.md. Each refusal and each board agreed.
- Switches in periods, breaks and overtime, after reopening, and to deleted or edited presets.
- Strangers, other venues' keys, a removed operator and a revoked key, with their open streams.
- Repeats by `Idempotency-Key`, 1,000 mixed writes from two operators at once, and a kill after them.
- Odd names, numbers, queries and page cursors. Addresses that only look like one in `VENUE_CREATORS`.
- One reset code used four times at once, after a restart. Mail through a local relay with TLS and a
  login, with refused, deferred and stalled recipients, and a kill while the relay was down.
- Data from the first version and from the one before switching, with 90 games each. It read the
  same, and could be played on.
- A venue with 1,000 of the largest presets, 10,000 games and 1,000 corrections: lists, a switch and
  a deletion each took under 20 ms. 500 streams heard that a period had run out within 0.1 s.
- A second server on the same data, data behind a link, and each data file cut in half. It either
  kept every game or refused to start.
- In a simulation, the machine's time set forward and back. It does as README.md says, so a finished
  game can be on again. The owner has already accepted that.
