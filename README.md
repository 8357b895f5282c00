# The Selkie's Washing Day

A hidden-movement game for two to five players, served over TCP. The computer can take any seat but one. A selkie searches a laundry for her sealskin before the tide turns, while one to four house spirits fold it inside sheets, sacks and baskets. Afterward, the server replays the skin's journey.

## Running it

    stet build
    tmp/main --listen 127.0.0.1:7777

Each player connects with any line-by-line client, such as `nc 127.0.0.1 7777`. Give a name, agree with your friends on a house name that others won't guess, type `join` and that name, and then `start` once everyone is in. To play alone, type `summon spirit` or `summon selkie` first. `help` has the rules. Many houses can play at once. Nothing is saved, and there are no passwords or encryption.

## The game

The spirits take turns to play four secret tricks between them. Then a bell rings, every bundle moves on (wash house, drying green, ironing room, and round again), and the selkie searches. She wins by baring her skin. If it's still wrapped after her fourth search, the tide turns and the spirits win.

She sees only the outer bundles and their weights. A sheet weighs 2 lb, a sack 3 and a basket 4. The skin weighs 5, but so do five other things. She gains three breaths at each bell, and can save up eight.

| The selkie types | Breaths | What happens |
|-|-|-|
| `sniff dry` | 1 | Finds the sea if the skin is in that room, under at most 1 layer in `wash`, 3 in `dry` or 2 in `iron` |
| `unwrap willow` | 2 | Takes off one outer layer |
| `wait` | 0 | Ends her search |

Her search ends by itself with her last breath, so she needs no `wait` then.

Her list, at each bell and in `look`, marks each bundle whose weight has changed:

    willow basket   9 lb (was 11 lb)

That's what the piece weighed, with everything in it, just before the last bell's four tricks: at the end of her previous search, or at the deal for the first. All through a search, weights are compared with that same moment, so a wrapper that she empties may gain or lose its mark. A bundle that weighs what it did then has no mark, whatever happened in between. Nor has a piece that was wrapped up then, because she never saw its weight. The marks stay in her `look` until the next bell or deal.

Spirits see everything and can reach to any depth. They can't leave the skin bare, or make a bundle of over a stone (14 lb).

| A spirit types | What happens |
|-|-|
| `pack kilt in linen` | Puts a piece or a bundle in a wrapper in the same room. `pack kilt into linen` and `pack kilt linen` are the only other forms |
| `unpack kilt` | Takes it out, and leaves it in the open |
| `swap skin with kilt` | Exchanges two things in the same room |
| `carry willow` | Takes an outer bundle on to the next room early |
| `pass` | Nothing, though the selkie can't tell |

No piece is carried twice between one bell (or the deal) and the next. A carry counts for every piece in the bundle, wrappers included, and is refused if any of them has already been carried, however it has been repacked since. The refusal names such a piece, costs nothing, and goes to that spirit alone. A spirit's view marks those bundles `(can't be carried)`. Carried pieces can still be packed, unpacked and swapped, and the bell still moves them.

There are also `look`, `who`, `say`, `whisper` (among spirits), `selkie` (to take her part), `replay`, `leave` and `quit`. In speech, a run of spaces becomes one, and the words are sent in lines of at most 72 bytes that each begin with the speaker's name.

## Computer players

| Between games, anyone in a house types | What happens |
|-|-|
| `summon spirit` | Seats a computer player last in line |
| `summon selkie` | Seats one first, so the old selkie becomes the first spirit |
| `dismiss ailsa` | Sends one away, as if it had left. The star and the case don't matter |

A computer player takes the first of `*ailsa`, `*bran`, `*cora` and `*dougal` that's free in its house. It fills one of the five seats, plays whichever part that seat has, and stays from game to game. It moves as soon as it's due, keeps every rule, varies its play by chance, and never speaks. A computer spirit sees everything, and a computer selkie knows only what a person in her seat would have been told.

If the selkie or the last spirit leaves during a game, a computer player stands in, and the game goes on from exactly where it was. It stays until it's dismissed. If any other spirit leaves, the rest take those turns. When the last person leaves, the house is gone, with its game and its computer players.

These are the measured rates of winning, over 1,000 deals each. The opponents are in src/computer_selkie.tests and src/computer_spirit.tests.

| The computer selkie, against a spirit who | Wins | The least allowed |
|-|-:|-:|
| Always passes | 100% | 80% |
| Draws each trick evenly from all that are allowed | 98.7% | 60% |
| Buries the skin as deep as each trick can | 69.5% | 40% |
| Buries it under three layers, and then passes | 95.8% | |
| Buries a decoy | 99.6% | |
| Keeps swapping the skin with things of its weight | 100% | |
| Carries the skin whenever he can | 100% | |

| A computer spirit, against a selkie who | Wins | The least allowed |
|-|-:|-:|
| Never sniffs, and unwraps any likely bundle | 95.0% | 50% |
| Digs in the heaviest bundle at bells 3 and 4 | 71.7% | 50% |
| Sniffs and then digs at bells 2 and 4 | 94.8% | 50% |
| Digs in the lightest likely bundle | 76.8% | |
| Digs in bundles of 11 or 12 lb | 68.5% | |
| Digs in the bundle that holds most | 70.4% | |
| Digs in the wash house | 80.4% | |

When the two play each other, the selkie wins 45.8%.

## Limits to know of
- This is a game among friends. Nothing stops one person from taking two seats under two names, and a selkie who also sits as a spirit sees everything.
- A house has no password. Anyone who knows or guesses its name can join it between games.
- A turn has no time limit, so a player who walks away holds up that game.
- A dropped connection is the same as leaving, and there's no way back into that game.
- A line may have 512 bytes, not counting its ending. Once a player has a name, a line of 513 to 16,384 bytes is refused: no part of it is said or obeyed, and nobody else hears of it. A longer line ends the connection, and so does one of over 512 bytes at the question of a name.
- `wait` always ends the search that's under way. Computer spirits move at once, so against them, a `wait` typed after her last breath ends her next search.
- The selkie hears a rustle at each trick, and may make what she can of its timing.
- Speech can't pass for the server's words on a terminal of 72 columns or more. A narrower terminal isn't protected, since it may wrap a line.
- The game's numbers are fixed, and wet laundry weighs the same as dry.

## What's proved
The proofs cover the game's rules and what a house has to tell each player. Reading commands (apart from their size), putting the game into true words and delivering messages are only tested. The proofs don't rule out a panic.

**The laundry** (src/laundry.stet, src/tricks.stet, src/game.stet)
- A bundle weighs exactly as much as its wrapper and everything inside, and in a game never over 14 lb.
- Nothing is inside itself, however indirectly. Each piece is in exactly one place, in the same room as its wrappers.
- The selkie may sniff whenever she has the turn and a breath. It finds the sea exactly when the skin is in that room under few enough layers.
- She searches by a list of exactly the outer bundles, with their true weights, in a fixed order. No trick changes that list before the bell.
- In her turn, two breaths unwrap any outer wrapper that isn't empty. She finds all that it held directly, at its true weight, and nothing else. No other layer comes off, and no piece changes room.

**Turns** (src/turns.stet, src/game.stet, src/house.stet)
- Nobody moves out of turn or for the other side, and a refused move changes nothing. Whoever is due can always pass or wait.
- The spirits go round in order. Every fourth trick rings a bell, which moves every piece to the next room and gives her three breaths, up to eight.
- At each search, every piece is in a different room from the one it was in at the search before, or at the deal for the first.
- The spirit who is due can carry an outer bundle exactly when no piece in it has been carried since the last bell or the deal. Otherwise the refusal names such a piece.
- A sniff costs one breath and an unwrapping two. Her search lasts until she wins, waits or has none left.
- She has won exactly when her skin is bare. Otherwise the tide turns when her fourth search ends, and no sooner. No game has more than 52 moves.
- The skin is never under more than four layers, and a selkie with eight breaths who knows where it is can dig it out in one turn.
- While a person remains, a computer player takes the seat of a selkie or a last spirit who leaves a game, and any other spirit is taken out of the line. Nothing else in the game changes. When the last person leaves, the house has no players and no game.
- Nothing but a move, a player's leaving or a new deal changes a house's game.
- The history has each move and bell, with where it left the skin, and is only ever added to.

**Weight marks** (src/turns.stet, src/game.stet)
- A bundle in her list is due a mark exactly when, just before the last bell's four tricks, it was an outer bundle and weighed something else. The old weight is what it really weighed then. Nothing is due a mark before bell 1. That her printed list shows just those marks is only tested.
- Whatever is marked, the same moves are allowed, and they have the same effect on breaths, turns and the laundry.

**The secret** (src/secrecy.stet, src/house.stet)
- Until the game is over, the selkie is told nothing of the laundry but the outer bundles and their weights, at the deal and in her searches, and whether each sniff finds the sea. She isn't told what has been carried, and no mark gives a weight that she never saw.
- That holds for the deal, each trick by a person or the computer, her own moves (even refused ones), every other request, a player's leaving and a stand-in's taking over.
- No whisper is addressed to her during a game, nobody joins then, and the replay is never made before it's over.
- Each game is dealt from a fresh random seed, out of at least 2^62.

These say nothing of timing, or of what a spirit chooses to `say`. That the deal's layout gives no hint of the skin is only tested.

**Computer players** (src/computer.stet, src/fair_play.stet, src/house.stet, src/village.stet)
- The computer selkie never peeks. In two games that have shown her seat the same outer bundles and the same sniffs, she makes the same move from the same seed, wherever the skin is and whatever the spirits did or said. A stand-in knows no more than the selkie who left.
- Each computer move has a fresh random seed of its own, out of at least 2^62.
- No move that a computer player makes is refused. That's because it checks each move before it makes it, and the checks are proved to be enough.
- Each of its moves has the same effect, and makes the same messages, as if it had been typed from that seat. That players get all those messages, in order and with nothing added, is only tested.
- After each request in a house and each leaving, computer players move until a person is due or the game is over. They never move for a person.

**Speech** (src/speech.stet)
- Each line that speech is broken into begins with the speaker's name, has at most 72 bytes, and has no line feed inside it.

**Long lines** (src/command.stet)
- The reader of commands refuses a line as too long exactly when it has over 512 bytes, whatever it holds. That it's given each line whole, and that the player keeps the seat and the turn, is only tested.

## What's only tested
- That `say` and `whisper` send those lines, with nothing between them, that they break in the right places, and that only spaces are lost.
- That each line is taken as its sender's, that each message reaches just the player it's for, and that a refusal goes to nobody else. Random games over a simulated network are compared byte for byte with a house that's played beside the server.
- That the skin is as likely to start in one bundle as in another, and that the layout gives no hint of which.
- That each trick does what it says, and is refused only when it should be. Random sequences are compared with a separate model.
- Reading commands, and putting views, sniffs, unwrappings and the replay into true words. Views, their marks and replays are compared with the game all through random games.
- That `pack` accepts just its three forms, and reads them the right way round. Every run of up to five words is tried, out of ten that include two pieces and all the joining words.
- How well computer players do, that they vary their play, and that their thinking doesn't panic. That the computer selkie never rules out the skin's true place, and that the bundles she remembers are those that a person's screen showed.
- `summon`, `dismiss`, which name a computer player takes, and the notices of who comes, goes and stands in.
- That nobody waits a second for the computer. test/run.stet has a hundred houses play it at once. With all of them playing flat out, the longest measured wait for a next reply was 0.15 s.
- Names, houses between games, limits on lines and their pace, the answers to lines that wait, dropped connections, shutdowns and players who act at once. test/run.stet plays 80 full houses against the built server.

## What's checked at run time
At the start of every game, that the deal hides the skin and keeps to the weight limit, and that the selkie isn't also one of the one to four spirits. The deal is tested too.

At every computer move, that the rules allow it. A spirit considers only tricks that pass that check. The selkie would wait if hers didn't, which has never happened in a test. When a computer player is seated, that one of the four names is free.
