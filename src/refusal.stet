// Why a command wasn't carried out. Only the player who gave it is told.
pub type Refusal = unknown_command | unreadable

pub fn Refusal.explanation(self) -> Text {
  match self {
    :unknown_command => "That isn't a command."
    :unreadable => "Send plain UTF-8 text, without control characters."
  }
}
