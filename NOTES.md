# Notes

## Rules that must always hold
1. A bundle weighs exactly as much as its wrapper and everything inside.
2. Nothing is ever packed inside itself, however indirectly.
3. A sniff finds the sea when the skin is in that room under few enough layers, and at no other time.
4. No laundry is lost or doubled, and the skin is never buried too deep to be dug out in one turn.
5. Until the game is over, the selkie learns nothing but the outer bundles, their weights and what she sniffs, whether people or computer players hide the skin, and even when a stand-in takes over. So she isn't told what has been carried, or of a carry that was refused.
6. Nobody plays out of turn, and the selkie wins only by baring her skin before the tide turns. The laundry keeps moving: at each search, every piece is in a different room from the one it was in at the search before, or at the deal for the first.
7. The replay shows where the skin really went.
8. Every line of speech begins with its speaker's name, and has at most 72 bytes.
9. The computer selkie never peeks. Her move depends only on what a person in her seat would have been told, and on her own chance, which has nothing to do with the deal's or the spirits'.
10. No game ever waits on a computer player. Its move is always one that the rules allow, and play always comes back to a person, or the game ends.
11. A stand-in goes on from exactly where the game was, and no person's name has a star.
12. A `(was N lb)` mark is never false, costs no breath, and changes nobody's moves or turns. The piece weighed N lb at the end of the selkie's previous search, or at the deal for the first, and weighs something else in her list.
13. Once a player has a name, no line of up to 16,384 bytes costs a seat or a turn for its length, and nobody else hears anything of a refused one.
14. An accepted `pack` puts the piece in the wrapper that its words say.
15. A player who hangs up is let go at once, even with lines still waiting to be read.

## Other rules that a player would notice

### Names and houses
- A name, of a person or a house, is up to 20 letters and digits, in any case. A client that answers the first question with anything else is given the rule and asked again, and is disconnected at the third such answer. A taken name isn't one of the three.
- A client that's silent for a minute before it has a name is disconnected. After that, silence is fine.
- Whoever is first in a house is its selkie. Between games anyone there may take her part or start a game.
- If the selkie leaves or is dismissed between games, her part goes to the next in line, even a computer player.

### Play
- Each room starts with two bundles that could hold the skin, and an empty wrapper. The selkie sees them before the first trick.
- The spirits' order carries over from one bell to the next.
- During the spirits' turns, the selkie's `look` shows what she last saw, with the same marks. It still does once the game is over, when anyone else's shows everything.
- A wrapper that she takes off stays in its room, and the spirits can use it again.
- A refused move costs nothing, and nobody else hears of it.
- A trick that changes nothing is refused, as is unwrapping an empty wrapper. A refused carry names the outermost of the bundle's carried pieces.
- The replay shows everyone the carries, leaves out passes, waits and refused moves, and can be asked for until the next game starts.
- A computer selkie who stands in knows what her seat was shown earlier in that game. Computer players take no notice of speech, and remember nothing of earlier games.

### Typed lines
- A `pack` is refused if its `in` or `into` is in the middle of a name, as in `pack peat in sack cotton`. An unknown word is reported before a wrong form.
- The other moves that name pieces skip `in`, `into`, `with` and `and` wherever they stand. They and `pack` skip `the`.
- A move that has just `sheet`, `sack` or `basket` in place of a piece is answered by asking which. The example is always `linen`, `flour` or `willow`, whatever is in sight.
- A line with a control character, even a tab, is refused.
- In speech, only the ordinary space parts words, and a character is one Unicode code point. Words that follow a cut word share its last line if they fit.
- After a burst of 50 lines, counting tries at a name and lines that are too long, a client's lines are read at 10 a second. A blank one that has to wait gets exactly one blank line back, whatever arrives meanwhile. Too long a line of spaces gets only its refusal.
- Falling 256 KiB behind in reading ends the connection. That's more than four others can say in one burst.
