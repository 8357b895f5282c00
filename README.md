# The Selkie's Washing Day

A hidden-movement game for two to five players, served over TCP. A selkie searches a laundry for her sealskin before the tide turns, while one to four house spirits fold it inside sheets, sacks and baskets. Afterward, the server replays the skin's journey.

## Running it

    stet build
    tmp/main --listen 127.0.0.1:7777

Each player connects with any line-by-line client, such as `nc 127.0.0.1 7777`. Give a name, type `join croft` (or any name that you agree on), and then `start` once everyone is in. `help` has the rules. Many houses can play at once. Nothing is saved, and there are no passwords or encryption.

## The game

The spirits take turns to play four secret tricks between them. Then a bell rings, every bundle moves on (wash house, drying green, ironing room, and round again), and the selkie searches. She wins by baring her skin. If it's still wrapped after her fourth search, the tide turns and the spirits win.

She sees only the outer bundles and their weights. A sheet weighs 2 lb, a sack 3 and a basket 4. The skin weighs 5, but so do five other things. She gains three breaths at each bell, and can save up eight.

| The selkie types | Breaths | What happens |
|-|-|-|
| `sniff dry` | 1 | Finds the sea if the skin is in that room, under at most 1 layer in `wash`, 3 in `dry` or 2 in `iron` |
| `unwrap willow` | 2 | Takes off one outer layer |
| `wait` | 0 | Ends her search |

Spirits see everything and can reach to any depth. They can't leave the skin bare, or make a bundle of over a stone (14 lb).

| A spirit types | What happens |
|-|-|
| `pack kilt in linen` | Puts a piece or a bundle in a wrapper in the same room |
| `unpack kilt` | Takes it out, and leaves it in the open |
| `swap skin with kilt` | Exchanges two things in the same room |
| `carry willow` | Takes an outer bundle on to the next room early |
| `pass` | Nothing, though the selkie can't tell |

There are also `look`, `who`, `say`, `whisper` (among spirits), `selkie` (to take her part), `replay`, `leave` and `quit`.

## What's proved
- A bundle weighs exactly as much as its wrapper and everything inside, and never over 14 lb.
- Nothing is inside itself, however indirectly. Each piece is in exactly one place, in the same room as its wrappers.
- The selkie may sniff whenever she has the turn and a breath. It finds the sea exactly when the skin is in that room under few enough layers.
- The skin is never under more than four layers, which is what eight breaths pay for.
- She searches by a list of exactly the outer bundles, with their true weights, and no trick changes that list before the bell. Every trick is announced to her in the same words, and the replay is never made before the game is over.
- Nobody moves out of turn or for the other side, and a refused move changes nothing.
- Each bell moves every piece to the next room. The selkie has won exactly when her skin is bare, and the tide never turns before the last bell.
- A move only adds to the game's history, which always ends where the skin is.

## What's only tested
- That each trick does what it says, and is refused only when it should be. Random sequences are compared with a separate model.
- The order of turns, when the bells ring, and that a game ends.
- Reading commands, and putting views, sniffs and the replay into words.
- That each message goes to the right players, and that the rest of what the selkie is sent gives nothing away.
- Names, houses, dropped connections and players who act at once. test/run.stet plays 80 full houses against the built server.

That a deal hides the skin and keeps to the weight limit is tested, and checked at the start of every game.
