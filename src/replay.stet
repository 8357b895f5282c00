// Tells the story of a finished game, following the skin.
import ./game { Entry, Game }
import ./laundry { Spot }
import ./narrator

pub fn journey(game: Game) -> Text {
  // It gives everything away, so nobody gets it early.
  proved require game.phase is :over(_)

  var lines: List<Text> = ["--- The skin's journey ---"]
  for at, entry in game.history {
    if entry.event is :waited | :tricked(_, :pass) { continue }
    lines.push(narrator.describe(entry.event))
    if at == 0 or entry.skin != game.history[at - 1].skin { lines.push(whereabouts(entry.skin)) }
    if is_near_miss(entry) {
      lines.push("  ~ So close! It was there, under {entry.skin.wrappers.size} layers.")
    }
  }

  lines.push("--- Type start to play again, or selkie to take her part. ---")
  lines.join("\n")
}

fn whereabouts(skin: Spot) -> Text {
  layers = skin.wrappers.map(wrapper => "{wrapper.title} > ").join("")
  "  ~ {skin.room.title}: {layers}SEALSKIN"
}

fn is_near_miss(entry: Entry) -> Bool {
  entry.event is :sniffed(room, false) and room == entry.skin.room
}
