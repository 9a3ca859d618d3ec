# Notes

## Open questions about the spec
None.

## What must always hold
1. An edit or a switch of preset never changes the period in progress, and no period mixes two
   presets or two versions of one. The change takes effect at the next break.
2. However much time has passed, the clock shows between zero and the period's length.
3. Overtime starts only when the preset allows it and regulation has ended level.
4. A sudden-death overtime ends at the first score, and is never in play while a side is ahead.
   A correction to a level score resumes it, with exactly the time that it had left. Its clock can
   be set only while the score is level.
5. A display's key reads only its own venue's presets and games, and changes nothing.
6. Only a venue's operators can change its presets and games.
7. Only someone who can read my mail can reset my password, and each code works once.
8. A running clock keeps real time, and a stopped one stands still. A period's clock jumps only when
   an operator sets it, to exactly that value, and every jump is in the game's list, which is never
   rewritten.
9. Points go to the side that scored them, and only a correction otherwise changes the score.
10. A game that has finished or been called off keeps the rules that it ended with.
11. A game under way never loses a period or its overtime to an edit or a switch, unless the
    operator has confirmed it.
12. Where `VENUE_CREATORS` is set, only those accounts can create a venue.
13. A period that's corrected or reopened keeps the preset and version that it began with, and its
    clock stays between zero and its length.
14. A switch never changes the score, or any preset in the library.
15. A game is only ever played by presets from its own venue's library.
16. A correction that names the score it started from never replaces any other score.
17. Nobody creates a venue or becomes an operator under an address at someone else's domain.

## Other rules
- Presets belong to a venue, and its operators share them. They all have the same rights.
- A venue runs one game at a time, so a building with two rinks is two venues.
- A game has at most one overtime. If that ends level too, the game is a draw.
- The end of the last period is a break, so an edit saved during it decides whether another period
  or overtime follows. One saved after the game has finished doesn't reach it, even if a correction
  then leaves the score level: the rules that it finished with say what overtime it has.
- A display gets an edit that can't take effect yet at once, as `pending_preset`, beside the preset
  that the period is played by.
- A period ends by itself when its time runs out, or at once if its clock is set to its end. The
  next begins only when an operator says so, however much of the break is left.
- A stopped clock is still within its period, so an edit goes on waiting. If the game is called off
  first, the edit stays in the library and never reaches that game.
- An edit before the game or during a break takes effect at once. If it leaves no more periods than
  have been played, regulation is over, and the game finishes unless it's level and has overtime.
- An edit of the current game's preset needs confirming if it cuts the game short. That's judged
  from when the game begins until it's over or its overtime has begun, against its newest rules,
  counting an edit that's waiting. Whatever the score, an edit cuts it short if it leaves fewer
  regulation periods still to begin, or removes the overtime, even while adding a period.
- Of two edits to a preset, the later replaces the earlier. Deleting a preset doesn't affect a game.
- A switch reaches a game just as an edit does, so what's said here of when an edit takes effect,
  waits, is dropped or needs confirming goes for a switch too. So the period in progress keeps the
  old preset's length, and the table can set its clock to make up for that.
- A game's preset is the one that it was last given, even while that waits for the break. Only that
  one's edits reach it. Switching back within the period leaves nothing pending, unless the period's
  preset has been edited since it began.
- Naming the preset that a game was last given wakes no display, and doesn't fetch an edit that the
  game missed while it was finished. It still gets 404 if that preset has been deleted, and 409 if
  the game is over or replaced.
- Points can be added during a break, for a score on the horn. Once the game has finished only a
  correction of the score or the clock is accepted. A score that leaves regulation level gives the
  game its overtime.
- A correction gets `score_changed` only if nothing else refuses it. Its `from` is compared with the
  score as it stands, so one that has moved and come back passes. A null `from` gets 400.
- If sudden death ended an overtime before its time ran out, a correction to any level score resumes
  it, however much later. It's `stopped`, with the version that it began with. An edit that was
  pending before the score is pending again, and one saved while it was finished never reaches it.
  No score correction reopens an overtime that ran out or was set to its end, and a game that's
  called off or replaced isn't resumed.
- When a period is given time back, an edit that had reached the game since it began is pending. One
  saved while the game was finished never reaches it. When the period ends again, its break starts
  afresh, and what follows is decided afresh.
- Setting the clock of a period in progress is listed even if the value is the same. Setting an
  ended period to its end isn't listed, wakes no display, and is accepted even if the list is full.
- Setting the clock of a game that was called off before its first period gets `not_started`. If it
  was called off before clocks could be set, it gets `game_over`, since that data doesn't say when.
- A `clock_ms` that's written with an exponent, or doesn't fit in 64 bits, gets 400, as any number
  in a request does.
- A game's clock corrections last until it's deleted, even once it's replaced.
- A game has to be finished or called off before it's replaced or deleted. Once replaced, it can't
  be changed.
- A game's clock follows the machine's time, even if that's changed. README.md states that limit.
- A display hears that a period has run out within about a second.
- Anyone who confirms an address can join, and be added as an operator. They can create venues too,
  unless `VENUE_CREATORS` is set and leaves them out. It doesn't affect venues that already exist.
- The service doesn't start if `VENUE_CREATORS` is empty, or if any entry isn't an address. That
  includes the blank one after a stray comma.
- A domain is the same if the relay is given the same name for it. So ΟΔΟΣ.gr is οδοσ.gr, and not
  οδος.gr. An address with its domain spelled as `xn--…` is another account's.
- Logging in and asking for a reset still take any spelling of an account's name. The code goes to
  the address that the account joined with.
- Accounts and venues can't be deleted.
- A mailed code lasts an hour. A reset ends the operator's sessions, and no second reset mail is
  sent within ten minutes of an unused one.
- A display's key works until it's revoked, even if the operator who registered it resets their
  password or is removed. A display is shown with their id and address, even after they've left.
- Any operator can remove any other, even the venue's creator, but its last one can't leave.
- Adding an operator doesn't ask them, and tells whoever adds them whether that address has an
  account.
- Another venue's routes get 404. A display's key gets 401 from a route that isn't for displays.
- A name has up to 100 characters. A preset has up to 100 periods, and a period or a break lasts up
  to a day. A side has up to 1,000,000 points.
- An operator can create 100 venues. A venue can have 1,000 operators, 100 displays, 1,000 presets
  and 10,000 games, and a game 1,000 clock corrections. Past those, a request gets 409.
