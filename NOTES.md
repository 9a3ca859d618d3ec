# Notes

## Open questions about the spec
- **What if overtime ends level too?** The spec gives one overtime length and no count, so a game
  has at most one overtime, and is then a draw.
- **Is the end of the last period a "period break"?** We say yes. An edit saved during the last
  period decides whether another period or overtime follows. One saved after the game has finished
  doesn't restart it.
- **What does a display show of an edit "as soon as one is saved", if it can't take effect yet?** It
  gets the edit at once as `pending_preset`, beside the preset that the period is played by.
- **Whose library is it?** A display reads "the presets and games of its own venue", so presets
  belong to a venue, and its operators share them. They all have the same rights.
- **Can a venue run two games at once?** The spec speaks of "the current game", so no. A building
  with two rinks is two venues.

## What must always hold
1. An edit never changes the period in progress, and no period mixes two versions of a preset. The
   edit takes effect at the next break.
2. However much time has passed, the clock shows between zero and the period's length.
3. Overtime starts only when the preset allows it and regulation has ended level.
4. A sudden-death overtime ends at the first score.
5. A display's key reads only its own venue's presets and games, and changes nothing.
6. Only a venue's operators can change its presets and games.
7. Only someone who can read my mail can reset my password, and each code works once.
