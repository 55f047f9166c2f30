# Notes

## Open questions
SPEC.md is a short brief, so these were decided without asking.
- **What is it to touch a tip?** A particle sticks as soon as it's side by side with a crystal cell. Corners don't count. If it touches several cells at once, each is as likely to catch it.
- **Where do particles enter if nobody chooses?** Each takes an open inlet at random. A player's choice lasts for that turn's release.
- **Can a crystal cover an inlet?** Yes, and that closes the inlet for good. It doesn't count as cut off.
- **How large is a baffle?** One to three cells in a straight line. In trial games, a single cell was never worth a turn.
- **How does a game end?** After 24 turns, or sooner if every inlet is covered. The largest crystal wins.

## What must always hold
1. Every cell of my crystal is connected to my seed, and nobody can take one from me.
2. A crystal that particles can't reach is shown with no chance, and catches none.
3. A baffle that would cut an inlet off from every crystal is refused, so no particle is ever trapped.
4. The chances that I'm shown are the ones that the next particle really has.
5. Nobody moves out of turn, and a move that's refused changes nothing and costs me nothing.
6. A player who disconnects or stops reading can't hold up the server, or anyone in another game.
