import ./name { Name }
import ./piece { Piece }

// Why a command wasn't carried out. Only the player who gave it is told.
pub type Refusal =
  // The line can't be read as a command.
  | too_long(most: Int)
  | unreadable
  | unknown_command
  | usage(example: Text)
  | bad_name
  | unknown_piece(word: Text)
  | which_wrapper(example: Piece)
  | unknown_room
  // The house doesn't allow it.
  | not_in_house
  | already_in_house
  | house_full
  | game_under_way
  | no_spirits
  | no_such_computer
  | nothing_to_replay
  | selkie_whispers
  // The move isn't this player's to make.
  | no_game
  | only_for_spirits
  | only_for_selkie
  | not_your_turn(due: Name)
  // Either side has named a piece that won't do.
  | not_a_wrapper(Piece)
  | not_in_sight(Piece)
  // A spirit's trick breaks a rule.
  | different_rooms
  | inside_itself
  | changes_nothing
  | bares_skin
  | too_heavy(most: Int)
  | already_carried(Piece)
  // The selkie's search breaks a rule.
  | empty(Piece)
  | out_of_breath

pub fn Refusal.explanation(self) -> Text {
  match self {
    :too_long(most) => "That line is too long. The most is {most} bytes."
    :unreadable => "Send plain UTF-8 text, without control characters."
    :unknown_command => "That isn't a command. Type help to see them."
    :usage(example) => "Put it like this: {example}"
    :bad_name => name.rule
    :unknown_piece(word) =>
      "There is no \"{word}\" here. Name a piece by its first word, as in linen or kilt."
    :which_wrapper(example) =>
      "Which {example.kind.name}? Name it by its first word, as in {example.name}."
    :unknown_room => "Sniff where? The rooms are wash, dry and iron."

    :not_in_house => "You aren't in a house. Agree on a name with your friends, and type: join NAME"
    :already_in_house => "Leave this house first."
    :house_full => "That house has its selkie and four spirits already."
    :game_under_way => "A game is under way in that house."
    :no_spirits => "It takes at least one spirit. Have a friend join, or type: summon spirit"
    :no_such_computer => "No computer player in this house has that name."
    :nothing_to_replay => "The skin's journey is only told once a game is over."
    :selkie_whispers => "Only spirits whisper. Use say."

    :no_game => "No game is under way."
    :only_for_spirits => "Only a spirit can do that. You can sniff, unwrap or wait."
    :only_for_selkie => "Only the selkie can do that. You can pack, unpack, swap, carry or pass."
    :not_your_turn(due) => "It's {due}'s turn."

    :not_a_wrapper(piece) => "The {piece.title} isn't a sheet, a sack or a basket."
    :not_in_sight(piece) => "The {piece.title} isn't lying in the open."

    :different_rooms => "Those are in different rooms."
    :inside_itself => "Not even a spirit can pack a thing inside itself."
    :changes_nothing => "That would change nothing."
    :bares_skin => "That would leave the sealskin in plain sight."
    :too_heavy(most) => "That would make a bundle of over a stone ({most} lb)."
    :already_carried(piece) =>
      "The {piece.title} has already been carried, and must wait for the bell."

    :empty(piece) => "By its weight, the {piece.title} is empty."
    :out_of_breath => "You haven't the breath for that. You can sniff, or wait."
  }
}
