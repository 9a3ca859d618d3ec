# Reviews

## 2027-01-07, at df7b3bd
**No bug was found.**

### For the owner to decide
Each of these was seen, and follows from README.md or NOTES.md, but could hurt a user. Senior and
Junior are the presets in the ticket for switching.

1. **A switch can take away later periods and the overtime without asking.** In Senior's first
   break, at 0–0, a switch to two periods with no overtime gets 200, unconfirmed. The game finishes
   as a draw after period 2, and switching back gets 409 `game_over`. The way back is to give the
   period some time, switch, and end it again, which lists two clock corrections. Should a switch
   that removes any period or the overtime need confirming?
2. **A finished game can show rules that didn't decide it.** In Senior's period 3, at 1–0, switch to
   Junior, confirmed, and end the period. Correct the score to 1–1. The game is `finished`, level,
   and shows Senior with its overtime, and no `pending_preset`. Nothing in the reply says that Junior
   is why there's no overtime. Should a finished game also show the preset that it was last given?
3. **A wrong switch can't be undone if the game's own preset has been deleted.** Begin a game, delete
   its preset, and switch to Junior by mistake. Switching back gets 404, even while the period is
   still being played by the deleted preset. Its rules have to be typed in again.
4. **A switch during a period can't lengthen that period.** Begin by Junior, and switch to Senior at
   once. Period 1 still counts up to 900 seconds, and setting it to 1,000 gets 409
   `clock_out_of_range`. So the table has to wind the clock back by the missing five minutes, and the
   board shows a time that isn't the game's. This bears on the second open question in NOTES.md.
5. **A game's 1,000th clock correction can't be taken back.** If it ends the period by mistake,
   putting time back gets 409 `too_many_corrections`. A real game is unlikely to get there.

### What was tried
All on the built server, except the last.
- 28,800 random starts, scores, corrections, clock settings, edits and switches, against a separate
  model of README.md and NOTES.md. Each refusal and each board agreed.
- Switches in periods, breaks and overtime, after reopening, and to deleted or edited presets.
- Strangers, other venues' keys, a removed operator and a revoked key, with their open streams.
- Repeats by `Idempotency-Key`, 1,000 mixed writes from two operators at once, and a kill after them.
- Odd names, numbers, queries and page cursors. Addresses that only look like one in `VENUE_CREATORS`.
- One reset code used four times at once, after a restart. Mail through a local relay with TLS and a
  login, with refused, deferred and stalled recipients, and a kill while the relay was down.
- Data from the first version and from the one before switching, with 90 games each. It read the
  same, and could be played on.
- A venue with 1,000 of the largest presets, 10,000 games and 1,000 corrections: lists, a switch and
  a deletion each took under 20 ms. 500 streams heard that a period had run out within 0.1 s.
- A second server on the same data, data behind a link, and each data file cut in half. It either
  kept every game or refused to start.
- In a simulation, the machine's time set forward and back. It does as README.md says, so a finished
  game can be on again. The owner has already accepted that.

## 2027-01-07, at 996bfff
**No bug was found.** This review looked where the one above didn't.

### For the owner to decide
Each of these was seen. None breaks a written rule, but each could hurt a user. Senior is as above.

1. **Beginning a period by mistake can't be undone.** Period 3 runs out level, and someone sends
   `begin-period` just before the referee says to put 12 seconds back. Setting period 3 gets 409
   `wrong_period`, even though almost none of the overtime has been played. Should a period that has
   only just begun be able to be taken back?
2. **Calling a game off can't be undone, and needs no confirming.** After one stray `call-off` in
   overtime, `begin-period` and corrections of the score or the clock all get 409 `game_over`. An edit
   or a switch that would end the game has to be confirmed. Should this too?
3. **Making the next game fixes the last one's result for good.** A game finishes 1–0, and the next is
   made. Correcting the first to 1–1 gets 409 `not_the_current_game`, even once the new game has been
   called off unplayed and deleted. The board then shows no game.
4. **A score correction can wipe out another operator's point.** It's 2–0, and one operator goes to
   take back a home goal. Just then a point is added for away. The correction to 1–0 gets 200, and
   away's point is gone without warning. Points can't be negative, so there's no other way to take
   one back, and `If-Match` is ignored.
5. **Nothing but the log shows that no mail is going out.** With a relay that has no TLS, or an
   untrusted certificate, `/forgot` gets 202 and `/healthz` gets 200. The mail is kept and tried again,
   but a club may first learn of it when a volunteer is locked out on a game day.
6. **Ignoring case joins two different Greek domains.** With `VENUE_CREATORS` as `q@οδος.gr`, whoever
   reads the mail of `q@οδοσ.gr` can join and create a venue, or be added as an operator under the first
   address, if its owner hasn't joined yet. They can't reset an existing account. Look-alikes with ß, ı,
   İ, ſ, ﬁ or a full-width letter weren't taken for plain ASCII addresses.

Smaller things, which neither README.md nor NOTES.md gives:
- A reset code that's pasted with a space after it gets 403 `bad_code`.
- After a reset, an old session's open stream went on for 22 seconds, and got a `changed` in that
  time. The event has no content.
- An account has 20 sessions at most. A 21st login signed out the least recently used one, which
  matters if volunteers share an account.

### What was tried
All on the built server.
- 40 displays that fetch only at `changed` and tick by themselves, while stops, scores, edits,
  switches and clock settings arrived within milliseconds of the horn. In about 4,500 checks none was
  left stale, and none was more than 2 ms out.
- A period that ran out while the server was paused, and one while it was shut down.
- Repeats of writes that changed nothing, sent after the game had moved on, once across a kill. Repeats
  from another session, after leaving and being added again, and of registering a display.
- Joining, logging in and resetting with 27 odd addresses. Logins that race a reset, a reset after
  too many wrong passwords, and a dead token on the public routes.
- Reply times for accounts and venues that do and don't exist. Their medians showed no clear difference.
- A relay with no TLS, and one with an untrusted certificate. Neither was sent the login or a code, and
  the mail went out after a restart with `SMTP=log`.
- Writes until a file could grow no more. The next got 507, and counted once when it was sent again.
- Twelve copies of `DATA` taken during writes, which each opened with all that had been acknowledged.
  `DATA` replaced while in use, after which writes got 503.
- 10,005 games from 580b65d, with the new version stopped or killed at 30 points as it started. All
  read the same. Sessions, keys, a reset code and an `Idempotency-Key` survived the upgrade. Once the
  new version had changed a game, the old one refused the data and left it whole.
- A venue's last two operators leaving or removing each other at once, and deleting while paging.
- Repeated fields and confirmations, 60 KB ids, odd paths and methods, and secrets in the log.
