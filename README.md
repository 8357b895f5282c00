# The Selkie's Washing Day

This is a server for a hidden-movement game, which two to five players reach over TCP. A selkie searches a laundry for her sealskin before the tide turns, while one to four house spirits fold it inside sheets, sacks and baskets. Afterward, the server replays the skin's journey. The computer can take every seat but one, so you can play alone or with friends.

## Running it and playing

Build the server and start it:

    stet build
    tmp/main --listen 127.0.0.1:7777

Each player then connects with a line-by-line client, such as `nc 127.0.0.1 7777`. Here is a whole game against the computer. You type what follows each `>>>`, and `...` stands for lines that are left out.

    ~~~ The Selkie's Washing Day ~~~
    What is your name?
    >>> ann
    Welcome, ann. Type help for the rules.
    To play, agree on a house name that others won't guess, and type: join NAME
    >>> join croft
    ann comes in. House croft: the selkie is ann. Spirits: none yet.
    To play against the computer, type: summon spirit, or summon selkie
    >>> summon spirit
    *ailsa comes in. House croft: the selkie is ann. Spirits: *ailsa.
    Type start when everyone is here.
    >>> start
    Washing day begins, and the sealskin is somewhere in the laundry.
    ...
    Something rustles in the laundry.
    Bell 1 of 4 rings, and every bundle moves on a room.
      WASH HOUSE (a sniff gets through 1 layer)
        linen sheet     8 lb
        tartan sheet   13 lb (was 2 lb)
      DRYING GREEN (a sniff gets through 3 layers)
        meal sack      12 lb
        peat sack      13 lb (was 3 lb)
      IRONING ROOM (a sniff gets through 2 layers)
        cotton sheet    9 lb
        flannel sheet  14 lb (was 2 lb)
    > Your turn, with 3 breaths: sniff ROOM (1), unwrap A (2), or wait.
    >>> sniff dry
    The selkie sniffs the drying green: salt and kelp. THE SEA!
    > Your turn, with 2 breaths: sniff ROOM (1), unwrap A (2), or wait.
    >>> wait
    The selkie saves her breath, and goes down to watch the tide.
    ...
    > Your turn, with 5 breaths: sniff ROOM (1), unwrap A (2), or wait.
    >>> wait
    ...
    > Your turn, with 8 breaths: sniff ROOM (1), unwrap A (2), or wait.
    >>> wait
    ...
    > Your last turn, with 8 breaths: sniff ROOM (1), unwrap A (2), or wait.
    >>> wait
    The selkie saves her breath, and goes down to watch the tide.
    *** The tide turns, and the seals go out without her. The spirits win! ***
    --- The skin's journey ---
    Washing day begins, and the sealskin is somewhere in the laundry.
      ~ wash house: meal sack > willow basket > SEALSKIN
    *ailsa packs the striped sheet in the peat sack.
    ...
    --- Type start to play again, or selkie to take her part. ---

The bundles, their weights and the skin's journey change with the deal and the computer's tricks, and the sniff may find `only grass and gorse`. The rest is always as shown. Ann loses because she never unwraps anything. To win, name bundles from your own list. On this deal, `unwrap meal` would have taken the first of two layers off her skin.

To play with friends, have everyone `join` the same house, and then type `start`. Nobody can join once a game has begun. Many houses can play at once.

## Rules and limits

The spirits take turns to play four secret tricks between them. Then a bell rings, every bundle moves on (wash house, drying green, ironing room, and round again), and the selkie searches. She wins by baring her skin. If it's still wrapped after her fourth search, the tide turns and the spirits win.

### The selkie
She sees only the outer bundles and their weights. A sheet weighs 2 lb, a sack 3 and a basket 4. The skin weighs 5, but so do five other things. She gains three breaths at each bell, and can save up eight.

| She types | Breaths | What happens |
|-|-|-|
| `sniff dry` | 1 | She finds the sea if the skin is in that room, under at most 1 layer in `wash`, 3 in `dry` or 2 in `iron`. |
| `unwrap willow` | 2 | She takes off one outer layer. |
| `wait` | 0 | She ends her search. |

Her search also ends by itself with her last breath. Computer spirits move at once, so against them, a `wait` typed after that ends her next search.

Her list marks a bundle with `(was 2 lb)` if its weight differs from what it was at the end of her previous search, or at the deal for the first. A wrapper that she empties may gain or lose its mark. A piece that was wrapped up at that earlier moment has no mark, because she never saw its weight.

### The spirits
Spirits see everything and can reach to any depth. They can't leave the skin bare, or make a bundle of over a stone (14 lb).

| A spirit types | What happens |
|-|-|
| `pack kilt in linen` | A piece or a bundle goes in a wrapper in the same room. The only other forms are `pack kilt into linen` and `pack kilt linen`. |
| `unpack kilt` | It comes out, and lies in the open. |
| `swap skin with kilt` | Two things in the same room change places. |
| `carry willow` | An outer bundle goes on to the next room early. |
| `pass` | Nothing happens, though the selkie can't tell. |

A carry counts for every piece in the bundle, wrappers included. Until the next bell, no bundle with any of those pieces can be carried, and a spirit's view marks it `(can't be carried)`. They can still be packed, unpacked and swapped, and the bell still moves them.

### Anyone
Anyone can type `help`, `look`, `who`, `say`, `selkie` (to take her part), `replay`, `leave` or `quit`, and spirits can `whisper` among themselves. In speech, a run of spaces becomes one, and the words are sent in lines of at most 72 bytes that each begin with the speaker's name.

### Computer players
Between games, anyone in a house can type `summon spirit` to seat a computer player last in line, or `summon selkie` to seat one first, so that the old selkie becomes the first spirit. It takes one of the five seats, and the first of the names `*ailsa`, `*bran`, `*cora` and `*dougal` that's free in that house. It moves as soon as it's due, keeps every rule, varies its play and never speaks. It stays until someone sends it away between games, as with `dismiss ailsa`, where the star and the case don't matter.

If the selkie or the last spirit leaves during a game, a computer player stands in, and stays like any other. If another spirit leaves, the rest take those turns. When the last person leaves, the house is gone, with its game and its computer players.

### Limits
- This is a game among friends. Nothing is saved, and there are no passwords or encryption. Anyone who guesses a house's name can join it between games, and one person can take two seats under two names.
- A turn has no time limit, so a player who walks away holds up that game.
- A dropped connection is the same as leaving, and there's no way back into that game.
- A line may have 512 bytes, not counting its ending. Once a player has a name, a longer line is refused, and one of over 16,384 bytes ends the connection. Before that, any line of over 512 bytes ends it.
- The selkie hears a rustle at each trick, and may make what she can of its timing.
- On a terminal of under 72 columns, speech may wrap and pass for the server's words.
- The game's numbers are fixed, and wet laundry weighs the same as dry.

## What is proved

`stet prove --thorough` proves the following of the game, and of what a house has to tell each player. The proofs don't rule out a panic.

**The laundry**
- A bundle weighs exactly as much as its wrapper and everything inside, and in a game never over 14 lb.
- Nothing is inside itself, however indirectly. Each piece is in exactly one place, in the same room as its wrappers.
- The selkie searches by a list of exactly the outer bundles, with their true weights, in a fixed order.
- With the turn and a breath, she can sniff, and finds the sea exactly when the rules above say so.
- With the turn and two breaths, she can unwrap any outer wrapper that isn't empty. She finds just what it held directly, at its true weight, and nothing else is disturbed.
- The skin is never under more than four layers, and a selkie with eight breaths who knows where it is can dig it out in one turn.

**Turns**
- Nobody moves out of turn or for the other side, and a refused move changes nothing. Whoever is due can always pass or wait.
- Turns, bells, breaths, winning and the tide go by the rules above, and no game has more than 52 moves.
- The spirit who is due can carry an outer bundle exactly when no piece in it has been carried since the last bell or the deal. Otherwise the refusal names such a piece.
- Each search finds every piece in a different room from the search before, or from the deal for the first.
- A bundle is due a mark exactly when the rules above say so, and its old weight is true. Marks change no move.
- When a player leaves a game, the seats change as the rules above say, and nothing else in the game does. Apart from that, only a move or a new deal changes a house's game.
- The history has each move and bell, with where it left the skin, and is only ever added to.

**The secret**
- Until the game is over, the selkie is told nothing of the laundry but the outer bundles and their weights, at the deal and in her searches, and whether each sniff finds the sea. That holds through every trick, request, leaving and refused move of hers. It says nothing of timing, or of what a spirit chooses to `say`.
- During a game, no whisper is addressed to her, nobody joins, and no replay is made.
- Each deal and each computer move has a fresh random seed, out of at least 2^62.

**Computer players**
- The computer selkie never peeks, even as a stand-in. In two games that have shown her seat the same, she makes the same move from the same seed.
- A computer's move has the same effect, and makes the same messages, as if it had been typed from that seat.
- After each request in a house and each leaving, computer players move until a person is due or the game is over. They never move for a person.

**Lines**
- Each line that speech is broken into has its speaker's name first, at most 72 bytes, and no line feed inside it.
- The reader of commands refuses a line as too long exactly when it has over 512 bytes.

A few rules are checked each time as the server runs. It checks that a deal hides the skin and keeps to the weight limit, that the selkie isn't also one of the one to four spirits, and that a new computer player has a free name. A computer player checks each move before it makes it, and those checks are proved to be enough, so none is ever refused.

## What is only tested

`stet test --thorough --scripts` tests the rest.
- Each line is read whole, as its sender's, and each message reaches just the player it's for, in order and with nothing added. Random games over a simulated network are compared byte for byte with a house that's played beside the server.
- Commands are read as they're meant, and `pack` accepts just its three forms. A line that is refused for its length costs neither a seat nor a turn.
- Each trick does what it says, and is refused only when it should be. Random sequences are compared with a separate model.
- Views, their printed marks, sniffs, unwrappings and the replay are put into true words.
- Deals pass their check, the skin is as likely to start in one of six bundles as in another, and the layout gives no hint of which.
- `say` and `whisper` send their lines with nothing between them, break in the right places and lose only spaces.
- Names, houses between games, `summon`, `dismiss` and the notices of who comes and goes work as described. So do the pace of lines, dropped connections, shutdowns and players who act at once.
- Computer players vary their play and don't panic. The computer selkie remembers just the bundles that a person would have been shown, and never rules out the skin's true place.
- Over 1,000 deals, the computer selkie has to win at least 80% against a spirit who always passes, 60% against one who draws any allowed trick, 40% against one who buries the skin as deep as he can, and 50% against each of four other habits. A computer spirit has to win at least 50% against each of seven habits of searching.
- The built server plays 80 full houses at once, and keeps none of a hundred houses waiting a second for the computer.

NOTES.md has the rules that must always hold, and the smaller ones that this page leaves out.
