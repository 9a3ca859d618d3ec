# Notes

## Open questions about the spec
- **What if overtime ends level too?** The spec gives one overtime length and no count, so a game
  has at most one overtime, and is then a draw.
- **Is the end of the last period a "period break"?** We say yes. An edit saved during the last
  period decides whether another period or overtime follows. One saved after the game has finished
  doesn't reach it, even if a correction then leaves the score level: the rules that the game
  finished with say whether it has overtime, and how long that lasts.
- **What does a display show of an edit "as soon as one is saved", if it can't take effect yet?** It
  gets the edit at once as `pending_preset`, beside the preset that the period is played by.
- **Whose library is it?** A display reads "the presets and games of its own venue", so presets
  belong to a venue, and its operators share them. They all have the same rights.
- **Can a venue run two games at once?** The spec speaks of "the current game", so no. A building
  with two rinks is two venues.
- **Should anyone be able to join?** They can, and the limits are per account and per venue. One
  stranger's presets filled a server with 128 MB of memory in a minute, and other venues then got
  507 for a new preset. The alternative is to join only by invitation.
- **Should someone be asked before they're made an operator?** They aren't. So a stranger can add
  them to a venue and leave, and as its last operator they can't get it off their list. The
  alternative is an invitation that they accept, or a way to delete a venue.
- **Should a display's key end when the operator who registered it is removed?** It doesn't, so that
  no scoreboard goes dark. But they can go on reading the venue with it, and once they've gone no
  route says whose id its `registered_by` is. The alternative is to revoke their keys with them.
- **Should any operator be able to remove the rest?** They can, even the venue's creator, and nobody
  outside the venue can undo that. The alternative is an owner who can't be removed.
- **Can a game that ended by mistake be resumed?** Only into overtime. An edit during a break that
  leaves too few periods ends the game, and putting the preset back doesn't undo that. The
  alternative is a route that reopens a game.
- **What if the machine's time is changed during a game?** The clock follows it, and no route sets
  a clock right. Setting it back can reopen a game that had run out, which then accepts points. The
  alternative is to save each period's end as it comes, and let operators set the clock.

## What must always hold
1. An edit never changes the period in progress, and no period mixes two versions of a preset. The
   edit takes effect at the next break.
2. However much time has passed, the clock shows between zero and the period's length.
3. Overtime starts only when the preset allows it and regulation has ended level.
4. A sudden-death overtime ends at the first score, and is never in play while a side is ahead.
   Only a correction to a level score resumes it, with exactly the time that it had left.
5. A display's key reads only its own venue's presets and games, and changes nothing.
6. Only a venue's operators can change its presets and games.
7. Only someone who can read my mail can reset my password, and each code works once.
8. A running clock keeps real time, and a stopped one stands still.
9. Points go to the side that scored them, and only a correction otherwise changes the score.
10. A game that has finished or been called off keeps the rules that it ended with.

## Other rules
- A period ends by itself when its time runs out. The next begins only when an operator says so,
  however much of the break is left.
- A stopped clock is still within its period, so an edit goes on waiting. If the game is called off
  first, the edit stays in the library and never reaches that game.
- An edit before the game or during a break takes effect at once. If it leaves no more periods than
  have been played, regulation is over, and the game finishes unless it's level and has overtime.
- Of two edits to a preset, the later replaces the earlier. Deleting a preset doesn't affect a game.
- Points can be added during a break, for a score on the horn. Once the game has finished only a
  correction is accepted, and one that leaves regulation level gives the game its overtime.
- If sudden death ended an overtime before its time ran out, a correction to any level score resumes
  it, however much later. It's `stopped`, with the version that it began with. An edit that was
  pending before the score is pending again, and one saved while it was finished never reaches it.
  An overtime that ran out stays finished, and a game that's called off or replaced isn't resumed.
- A game has to be finished or called off before it's replaced or deleted. Once replaced, it can't
  be changed.
- A display hears that a period has run out within about a second.
- Anyone who confirms an address can join and create venues. Accounts and venues can't be deleted.
- A mailed code lasts an hour. A reset ends the operator's sessions, and no second reset mail is
  sent within ten minutes of an unused one.
- A display's key works until it's revoked, even if the operator who registered it resets their
  password or is removed. The list of displays gives the id of whoever registered each.
- Any operator can add or remove any other, but a venue's last one can't leave. Adding someone
  doesn't ask them, and tells the operator whether that address has an account.
- Another venue's routes get 404. A display's key gets 401 from a route that isn't for displays.
- A name has up to 100 characters. A preset has up to 100 periods, and a period or a break lasts up
  to a day. A side has up to 1,000,000 points.
- An operator can create 100 venues. A venue can have 1,000 operators, 100 displays, 1,000 presets
  and 10,000 games. Past those, a request gets 409.
