# Notes

## Open questions
- SPEC.md gives no numbers. The weights, the stone that a bundle may weigh, the four bells, the selkie's breaths and how deep she can smell were chosen by playing simple bots against each other. Do they suit people?
- Should a turn have a time limit? It has none, so a player who walks away holds up that one game until the others leave it.
- Should a player whose connection drops get the seat back? Today that's the same as leaving, since there are no accounts to know a player by.
- Should wet laundry weigh more? It doesn't, so that the selkie can follow a weight from room to room.

## Rules that must always hold
1. A bundle weighs exactly as much as its wrapper and everything inside.
2. Nothing is ever packed inside itself, however indirectly.
3. A sniff finds the sea when the skin is in that room under few enough layers, and at no other time.
4. No laundry is lost or doubled, and the skin is never buried too deep to be dug out in one turn.
5. Until the game is over, the selkie learns nothing but the outer bundles, their weights and what she sniffs.
6. Nobody plays out of turn, the laundry keeps moving, and the selkie wins only by baring her skin before the tide turns.
7. The replay shows where the skin really went.
