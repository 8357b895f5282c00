// The state that all connections share: who is here, and what each has yet to be sent.
import shared_state { SharedState, Table, Tx, Visitor }
import tasks
import ./command { Command }
import ./name { Name }

// A player who falls further behind than this is disconnected.
pub const max_outbox_size = 64 << 10

const output_added = tasks.Notify.new()

// If `is_last` is set, the connection ends once the text is sent.
pub data Outbox { text: Text = "", is_last: Bool = false }

data Player { outbox: Outbox = Outbox {} }

pub type Village { players: Table<Name, Player> = Table() }

pub shared port Shared = SharedState<Village>

fn Village.visit_tables(edit self, edit visitor: Visitor) { @players.visit(edit visitor) }

pub fn new() -> SharedState<Village> { shared_state.new(Village {}, Village.visit_tables) }

// Returns false if the name is taken.
pub fn Village.arrive(edit self, player: Name) -> Bool {
  if @players.has(player) { return false }
  @players.put(player, Player {})
  true
}

// This is safe to repeat, since a cleanup that's interrupted runs again.
pub fn Village.depart(edit self, player: Name) { @players.remove(player) }

pub fn Village.obey(edit self, edit tx: Tx, player: Name, order: Command) {
  match order {
    :nothing => {}
    :quit => {
      @tell(edit tx, player, "Fair winds.")
      @players.at_to_edit(player).outbox.is_last = true
    }
  }
}

// What a player's connection waits on to hear of new output.
pub fn output_for(player: Name) -> tasks.Notify { output_added.derive_from_text(player) }

pub fn Village.has_output(self, player: Name) -> Bool { @players.at(player).outbox.text != "" }

pub fn Village.take_outbox(edit self, player: Name) -> Outbox {
  replace(edit @players.at_to_edit(player).outbox, Outbox {})
}

pub fn Village.tell(edit self, edit tx: Tx, player: Name, text: Str) {
  edit outbox = @players.at_to_edit(player).outbox
  if outbox.is_last { return }
  outbox.is_last = outbox.text.size + text.size >= max_outbox_size
  outbox.text.add(if outbox.is_last { "You fell too far behind.\n" } else { "{text}\n" })
  tx.wake_all(output_for(player))
}

test "a player who never reads is cut off, and holds no more than a full outbox" {
  var village = Village {}, tx = Tx.for_test()
  expect village.arrive("ann")
  for _ in 0..100 { village.tell(edit tx, "ann", "x".repeat(999)) }
  text = "{"x".repeat(999)}\n".repeat(65) + "You fell too far behind.\n"
  expect village.take_outbox("ann") == Outbox { text, is_last: true }
}
