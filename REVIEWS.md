# Reviews

## 2027-01-08, at ecbf4f3
No bug found.

### What was tried, on the built server
- 750 random games in 250 houses at once, against a separate model written from README.md. All 17,216 moves, 18,546 refusals and 8,499 of the selkie's lists (11,591 marks) agreed, as did the spirits' views and every replay. Spirits left 125 times in mid-game.
- 3,900 games against the computer. Its spirits won 73% to 74% against three habits of digging, one of which follows the marks. Its selkie won 100% against passing, and 67% to 72% against two habits of burying. With 150 houses playing its spirits, the longest wait was 0.02 s.
- 100 clients at once joining, summoning, dismissing, playing and dropping, in 25 houses. Nobody was cut off, and every house was empty afterward.
- Odd names, a web request, CR LF, lines of 512 and 513 bytes, bad UTF-8, emoji, control characters, half a line held for two minutes, commands piped in, and hanging up with 5,000 lines unread.
- A client that stops reading, a full server, a shutdown and a restart. A full server turned newcomers away, and kept a seated player.

### For the owner to decide
1. **Should a piece that was wrapped up get a mark?** This is NOTES.md's open question. The ticket asks for a mark on each bundle whose weight has changed, and the program leaves these out to keep rule 5. From `meal sack 10 [tartan sheet 7 [kilt 5]]`, with the skin in that room, the spirit plays `unpack tartan` and `pack skin in tartan`, and passes twice. She sees `tartan sheet   12 lb`, where the ticket would add `(was 7 lb)`. So the bundle that gained the skin looks like one that nobody touched, unless she scrolls back to find that it's new.
2. **Should a spare `wait` cost a whole search?** Against computer spirits, she types three sniffs at bell 1, and then `wait`. The third sniff has already ended her search and bell 2 has rung, so the `wait` ends search 2. That's by the rules, and she keeps the breaths, but it's an easy slip.
3. **Should `pack A with B` be accepted?** `pack the tartan sheet with the striped sheet` puts the tartan in the striped, the reverse of what the English says, and spends the trick. `help` offers only `pack A in B`.

The owner has already settled README.md's limits on passwords and slow turns. They do combine: a stranger who guesses a house's name can join, dismiss its computer players, type `start` and fall silent, which holds up that house.

## 2027-01-08, at 6c9edbe
No bug found. This review looked where the one above didn't, and that one's three questions still stand.

### What was tried, on the built server
- 1,200 games in houses that mix people and computer players, against a separate model. All 15,223 computer moves were allowed and in turn. Every sniff, unwrapping and replay agreed, as did 8,643 of the selkie's lists, and she was told of no trick. A computer selkie stood in 448 times, and 481 spirits left, by `leave`, `quit`, hanging up or too long a line.
- A search for a simple habit that beats the computer, at 300 games each. Its selkie won at least 65% against nine habits of burying and building decoys. Its spirit won at least 64% against 70 habits of digging.
- 40,000 visits that each reset the connection after four passes against the computer. Memory stayed at 3 MB, and no file was left open. With 3,000 other games open, the computer answered as fast as with none.
- Half a line held while others play, a last line with no ending, and taking a name again straight after `quit`, 3,000 times. Stopping the process for 70 s in mid-game, the minute's silence at the first question, and bad or busy addresses for `--listen`.
- Names such as `GET` and `POST`. Speech with joiners, combining marks, direction marks and no-break spaces. Four 20-letter names each saying 50 long lines to a player who paused in reading, and who got them all.

### For the owner to decide
1. **Should too long a `say` cost a player the game?** In a game, the only spirit types `say` and then `привет` 40 times, with a space after each. That's 284 characters, and 524 bytes. He's told `That line is too long.` and is disconnected, `*ailsa` stands in, and his `join` is refused when he comes back. NOTES.md gives the limit of 512 bytes, so it's deliberate. But neither `help` nor README.md gives it, and README.md says that speech is broken into lines. A pasted paragraph is enough, or about 170 Chinese characters. The line could be refused, as one with a control character is.

### Harmless
NOTES.md says that a blank line that has to wait gets a blank line back. It gets one more each time that a message arrives while it waits. Of 60 blank lines sent at once, ten had to wait. They got 10 back in a quiet house, and 40 while another player said 30 lines.
