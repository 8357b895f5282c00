// The state that all connections share: who is in which house, and what each has yet to be sent.
import shared_state { SharedState, Table, Tx, Visitor }
import tasks
import ./command { Command }
import ./help
import ./house { House, Message }
import ./name { Name, is_computer }
import ./refusal { Refusal }

// A player who falls further behind than this is disconnected. It holds a full burst of talk from
// four others: 50 lines each, which grow to almost 1,300 bytes when they're broken up and named.
pub const max_outbox_size = 256 << 10

const output_added = tasks.Notify.new()

// If `is_last` is set, the connection ends once the text is sent.
pub data Outbox { text: Text = "", is_last: Bool = false }

data Player { house: Name? = none, outbox: Outbox = Outbox {} }

pub type Village { players: Table<Name, Player> = Table(), houses: Table<Name, House> = Table() }

pub shared port Shared = SharedState<Village>

fn Village.visit_tables(edit self, edit visitor: Visitor) {
  @players.visit(edit visitor)
  @houses.visit(edit visitor)
}

pub fn new() -> SharedState<Village> { shared_state.new(Village {}, Village.visit_tables) }

// Returns false if the name is taken.
pub fn Village.arrive(edit self, player: Name) -> Bool {
  if @players.has(player) { return false }
  @players.put(player, Player {})
  true
}

// This is safe to repeat, since a cleanup that's interrupted runs again.
pub fn Village.depart(edit self, edit tx: Tx, player: Name) {
  if @players.get(player)?.house is some(house_name) { @leave(edit tx, player, house_name) }
  @players.remove(player)
}

pub fn Village.obey(edit self, edit tx: Tx, player: Name, order: Command) {
  match order {
    :nothing => {}
    :help => @tell(edit tx, player, help.text())
    :quit => {
      @tell(edit tx, player, "Fair winds.")
      @players.at_to_edit(player).outbox.is_last = true
    }
    :join(house_name) => @join(edit tx, player, house_name)
    :leave => {
      @leave(edit tx, player, @house_of(player))
      @tell(edit tx, player, "You leave the house.")
    }
    :in_house(request) => {
      messages = @houses.at_to_edit(@house_of(player)).obey(player, request)
      @deliver(edit tx, messages)
    }
  }
}

fn Village.house_of(self, player: Name) -> Name {
  @players.at(player).house else fail Refusal.not_in_house
}

// A house stands for as long as a person is in it.
fn Village.join(edit self, edit tx: Tx, player: Name, house_name: Name) {
  if @players.at(player).house is not none { fail Refusal.already_in_house }
  messages = @houses.get_or_insert(house_name, House(house_name)).join(player)
  @players.at_to_edit(player).house = house_name
  @deliver(edit tx, messages)
}

fn Village.leave(edit self, edit tx: Tx, player: Name, house_name: Name) {
  edit home = @houses.at_to_edit(house_name)
  messages = home.see_off(player)
  if home.is_empty() { @houses.remove(house_name) }
  @players.at_to_edit(player).house = none
  @deliver(edit tx, messages)
}

fn Village.deliver(edit self, edit tx: Tx, messages: [Message]) {
  for message in messages {
    if not is_computer(message.to) { @tell(edit tx, message.to, message.text) }
  }
}

// What a player's connection waits on to hear of new output.
pub fn output_for(player: Name) -> tasks.Notify { output_added.derive_from_text(player) }

pub fn Village.has_output(self, player: Name) -> Bool { @players.at(player).outbox.text != "" }

pub fn Village.take_outbox(edit self, player: Name) -> Outbox {
  replace(edit @players.at_to_edit(player).outbox, Outbox {})
}

pub fn Village.tell(edit self, edit tx: Tx, player: Name, text: Str) {
  edit outbox = @players.at_to_edit(player).outbox
  if outbox.is_last { return }
  outbox.is_last = outbox.text.size + text.size >= max_outbox_size
  outbox.text.add(if outbox.is_last { "You fell too far behind.\n" } else { "{text}\n" })
  tx.wake_all(output_for(player))
}
