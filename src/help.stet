import ./command { max_line_size }
import ./game { breaths_per_bell, last_bell, max_breaths, sniff_cost, tricks_per_bell, unwrap_cost }
import ./piece { Room }
import ./tricks { stone }

pub fn text() -> Text {
  """
    A selkie must find her sealskin in the laundry before the tide turns.
    One to four house spirits keep it hidden in sheets, sacks and baskets.

    The spirits take turns to play {tricks_per_bell} secret tricks. Then a bell rings, every
    bundle moves on (wash > dry > iron > wash), and the selkie searches.
    If the skin is still wrapped when she ends search number {last_bell}, the spirits win.

    She sees only outer bundles and their weights. In pounds:
      wrappers  sheet 2, sack 3, basket 4
      heavy     skin, blanket, quilt, cloak, coat and kilt, 5 each
      light     jersey 3, shawl 2, apron 1
    In her list, 9 lb (was 11 lb) marks a bundle whose weight has changed since
    the end of her previous search, or since the deal for her first. A piece
    that was wrapped up then has no mark, because she never saw its weight.

    THE SELKIE gains {breaths_per_bell} breaths at each bell, and can hold {max_breaths}.
      sniff ROOM     {sniff_cost} breath. Finds the sea if the skin is there, under at most
                     {Room.wash.sniff_depth} layer in wash, {Room.dry.sniff_depth} in dry or {Room.iron.sniff_depth} in iron
      unwrap A       {unwrap_cost} breaths. Takes off an outer layer, as in: unwrap willow
      wait           Ends her search, and saves the breaths that are left.
                     Her search ends by itself with her last breath

    A SPIRIT reaches any depth, but can't bare the skin or go over {stone} lb a bundle.
      pack A in B    Puts A in a wrapper in the same room: pack kilt in linen
      unpack A       Takes A out, and leaves it in the open
      swap A with B  Exchanges two things in the same room
      carry A        Takes an outer bundle on to the next room early. No piece in
                     it, wrappers included, can be carried again before the bell,
                     however it's repacked, and look marks such bundles. They can
                     still be packed, unpacked and swapped, and the bell moves them
      pass           Does nothing, though she can't tell

    ANYONE
      join HOUSE, leave, who, selkie (to take her part), start, look, replay,
      say TEXT, whisper TEXT (among spirits), help, quit
      A line may have at most {max_line_size} bytes.

    COMPUTER PLAYERS have a star in their names, move at once, and never cheat.
    Each fills one of a house's five seats, and stays from game to game.
    Between games, anyone in the house may type:
      summon spirit  Seats one last in line
      summon selkie  Seats one first, so the old selkie becomes the first spirit
      dismiss NAME   Sends one away, as in: dismiss ailsa
    If the selkie or the last spirit leaves a game, a computer player stands in.
    When the last person leaves, the house and its computer players are gone.
    """
}
