import ./name { Name }
import ./piece { Piece }

// Why a command wasn't carried out. Only the player who gave it is told.
pub type Refusal =
  | unknown_command
  | unreadable
  | too_long(most: Int)
  | not_a_wrapper(Piece)
  | not_in_sight(Piece)
  | different_rooms
  | inside_itself
  | changes_nothing
  | bares_skin
  | too_heavy
  | already_carried(Piece)
  | empty(Piece)
  | out_of_breath
  | only_for_spirits
  | only_for_selkie
  | not_your_turn(due: Name)
  | no_game
  | house_full
  | not_in_house
  | already_in_house
  | bad_name
  | game_under_way
  | no_spirits
  | no_such_computer
  | unknown_piece(word: Text)
  | which_wrapper(example: Piece)
  | unknown_room
  | usage(example: Text)
  | nothing_to_replay
  | selkie_whispers

pub fn Refusal.explanation(self) -> Text {
  match self {
    :unknown_command => "That isn't a command. Type help to see them."
    :unreadable => "Send plain UTF-8 text, without control characters."
    :too_long(most) => "That line is too long. The most is {most} bytes."
    :not_a_wrapper(piece) => "The {piece.title} isn't a sheet, a sack or a basket."
    :not_in_sight(piece) => "The {piece.title} isn't lying in the open."
    :different_rooms => "Those are in different rooms."
    :inside_itself => "Not even a spirit can pack a thing inside itself."
    :changes_nothing => "That would change nothing."
    :bares_skin => "That would leave the sealskin in plain sight."
    :too_heavy => "That would make a bundle of over a stone (14 lb)."
    :already_carried(piece) =>
      "The {piece.title} has already been carried, and must wait for the bell."
    :empty(piece) => "By its weight, the {piece.title} is empty."
    :out_of_breath => "You haven't the breath for that. You can sniff, or wait."
    :only_for_spirits => "Only a spirit can do that. You can sniff, unwrap or wait."
    :only_for_selkie => "Only the selkie can do that. You can pack, unpack, swap, carry or pass."
    :not_your_turn(due) => "It's {due}'s turn."
    :no_game => "No game is under way."
    :house_full => "That house has its selkie and four spirits already."
    :not_in_house => "You aren't in a house. Agree on a name with your friends, and type: join NAME"
    :already_in_house => "Leave this house first."
    :bad_name => name.rule
    :game_under_way => "A game is under way in that house."
    :no_spirits => "It takes at least one spirit. Have a friend join, or type: summon spirit"
    :no_such_computer => "No computer player in this house has that name."
    :unknown_piece(word) =>
      "There is no \"{word}\" here. Name a piece by its first word, as in linen or kilt."
    :which_wrapper(example) =>
      "Which {example.kind.name}? Name it by its first word, as in {example.name}."
    :unknown_room => "Sniff where? The rooms are wash, dry and iron."
    :usage(example) => "Put it like this: {example}"
    :nothing_to_replay => "The skin's journey is only told once a game is over."
    :selkie_whispers => "Only spirits whisper. Use say."
  }
}
