# Notes

## Open questions about the spec
None.

## What must always hold
1. A period keeps the preset and version that it began with, even if it's corrected, reopened or
   resumed. An edit or a switch never changes the period in progress, and takes effect at the next
   break.
2. The clock shows between zero and the period's length, however much time has passed and however
   it has been set.
3. A running clock keeps real time, and a stopped one stands still. A period's clock jumps only when
   an operator sets it, to exactly that value, and every jump is in the game's list, which is never
   rewritten.
4. Overtime starts only when the preset allows it and regulation has ended level.
5. A sudden-death overtime ends at the first score. It's never in play, and its clock can't be set,
   while a side is ahead. If a score ended it early, a correction to any level score resumes it,
   however much later, stopped and with exactly the time that it had left. No score correction
   reopens an overtime that ran out or was set to its end, or a game that's called off or replaced.
6. Points go to the side that scored them, and only a correction otherwise changes the score. One
   that names the score it started from never replaces any other score.
7. A game under way never loses a period or its overtime to an edit or a switch, unless the operator
   has confirmed it.
8. A game that has finished or been called off keeps the rules that it ended with.
9. A game is only ever played by presets from its own venue's library, and a switch never changes
   any preset there.
10. Only a venue's operators can change its presets and games.
11. A display's key reads only its own venue's presets and games, and changes nothing.
12. Where `VENUE_CREATORS` is set, only those accounts can create a venue.
13. Nobody creates a venue or becomes an operator under an address at someone else's domain.
14. Only someone who can read my mail can reset my password, and each code works once.

## Other rules

### Scoring
- Points can be added during a break, for a score on the horn. Once the game has finished, only a
  correction of the score or the clock is accepted. A score that leaves regulation level gives the
  game its overtime.
- A correction gets `score_changed` only if nothing else refuses it. Its `from` is compared with the
  score as it stands, so one that has moved and come back passes. A null `from` gets 400.

### Edits and switches
A switch reaches a game just as an edit does, so what's said here of when an edit takes effect,
waits, is dropped or needs confirming goes for a switch too.
- Of two edits to a preset, the later replaces the earlier. Deleting a preset doesn't affect a game.
- A stopped clock is still within its period, so an edit goes on waiting. If the game is called off
  first, the edit stays in the library and never reaches that game.
- The end of the last period is a break, so an edit saved during that period decides whether another
  period or overtime follows.
- If an edit leaves no more periods than have been played, regulation is over, and the game finishes
  unless it's level and has overtime.
- An edit saved while a game is finished never reaches it, even if a correction of the score or the
  clock then makes it go on. The rules that it finished with say what overtime it has.
- When a period is reopened or resumed, an edit that had reached the game since that period began is
  pending.
- Whether an edit cuts a game short is judged from when the game begins until it's over or its
  overtime has begun, whatever the score. It's compared with the game's newest rules, counting an
  edit that's waiting. Removing the overtime cuts it short even if a period is added.
- A game's preset is the one that it was last given, even while that waits for the break. Switching
  back within the period leaves nothing pending, unless the period's preset has been edited since it
  began.
- Naming the preset that a game was last given wakes no display, and doesn't fetch an edit that the
  game missed while it was finished. It still gets 404 if that preset has been deleted, and 409 if
  the game is over or replaced.

### Setting the clock
- When a reopened period ends again, its break starts afresh, and what follows is decided afresh.
- Setting the clock of a period in progress is listed even if the value is the same. Setting an
  ended period to its end wakes no display, and is accepted even if the list is full.
- Setting the clock of a game that was called off before its first period gets `not_started`. If it
  was called off before clocks could be set, it gets `game_over`, since that data doesn't say when.

### Accounts and operators
- Anyone who confirms an address can join, and be added as an operator. Adding them doesn't ask
  them, and tells whoever adds them whether that address has an account.
- A venue's operators share its presets, and all have the same rights. Any of them can remove any
  other, even the venue's creator, but the last one can't leave.
- The service doesn't start if `VENUE_CREATORS` is empty, or if any entry isn't an address. That
  includes the blank one after a stray comma.
- A domain is the same if the relay is given the same name for it. So ΟΔΟΣ.gr is οδοσ.gr, and not
  οδος.gr. An address with its domain spelled as `xn--…` is another account's.
- Logging in and asking for a reset take any spelling of an account's name. The code goes to the
  address that the account joined with.
- A mailed code lasts an hour. A reset ends the operator's sessions, and no second reset mail is
  sent within ten minutes of an unused one.
- Accounts and venues can't be deleted.

### Displays
- A display hears that a period has run out within about a second.
- A display's key works until it's revoked, even if the operator who registered it resets their
  password or is removed. A display is shown with their id and address, even after they've left.

### Requests
- Another venue's routes get 404. A display's key gets 401 from a route that isn't for displays.
- A number that's written with an exponent, or doesn't fit in 64 bits, gets 400.
- A name has up to 100 characters. A preset has up to 100 periods, and a period or a break lasts up
  to a day. A side has up to 1,000,000 points.
- An operator can create 100 venues. A venue can have 1,000 operators, 100 displays, 1,000 presets
  and 10,000 games. Past those, a request gets 409.
