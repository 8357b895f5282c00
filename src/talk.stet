// Handles one connection: asks for a name, and then reads commands and sends the player's outbox.
import net
import rate_limit { Bucket, BucketLimit }
import shared_state
import tasks
import server/listener
import ./command { max_line_size }
import ./name { Name, PlainName }
import ./village { Shared }

// A player's line is read whole up to this size, so that one that's too long for a command can be
// refused like any other slip. A longer one ends the connection.
const max_read_size = 16_384

// A client that gives this many bad names is dropped, since it may be speaking some other protocol.
// The listener drops a web request by itself.
const max_slips = 3

// Lines that come faster than this wait, so that one client can't keep the server busy, or flood
// the others' outboxes.
const pace = BucketLimit { n: 10, per: 1s, burst: 50 }

// A line that sets computer players thinking takes longer than this, and others seldom do.
const slow_line = 50us

pub const options: listener.Options = listener.Options {
  shutdown_timeout: 4s,
  limits: tasks.Limits { cpu: :per_slice(10s), memory: 4 << 20 },
  files_per_connection: 0,
  // One outbox may be on its way out while the next fills, and a line is copied as it's read.
  memory_per_connection: 2 * (village.max_outbox_size + max_read_size) + (32 << 10),
}

// However the connection ends, even in a panic, its Guest is dropped, and that frees its seat.
unique type Guest { player: Name } cleanup depart(player)

fn depart(player: Name) {
  shared_state.change(Shared, (state, tx) => state.depart(edit tx, player))
}

pub fn handle_connection(edit connection: listener.Connection) {
  var allowance = Bucket.full(pace, Clock.monotonic())
  connection.send("~~~ The Selkie's Washing Day ~~~\n")

  guest = ask_name(edit connection, edit allowance) else return
  connection.send("Welcome, {guest.player}. Type help for the rules.\n")
  connection.send("To play, agree on a house name that others won't guess, and type: join NAME\n")

  // A player may wait a long time for a turn. TCP keepalive drops a dead one.
  connection.idle_timeout = forever
  converse(edit connection, edit allowance, guest.player)
}

fn ask_name(edit connection: listener.Connection, edit allowance: Bucket) -> Guest? {
  var slips = 0
  while slips < max_slips {
    connection.send("What is your name?\n")
    connection.mark_idle()
    line = connection.read_line(max_line_size)
    while allowance.try_take(pace, Clock.monotonic()) is :wait(delay) {
      connection.flush()
      if tasks.sleep(delay) is not :woke { fail listener.EndReason.draining }
    }

    player = PlainName.of(line.utf8_lossy().trim().lower_ascii()) else {
      connection.send("! {name.rule}\n")
      slips += 1
      continue
    }

    if shared_state.change(Shared, (state, _) => state.arrive(player)) { return Guest { player } }
    connection.send("! That name is taken.\n")
  }

  none
}

fn converse(edit connection: listener.Connection, edit allowance: Bucket, player: Name) {
  output_added = village.output_for(player)
  while send_outbox(edit connection, player) {
    line =
      connection.read_line_or(max_read_size, output_added, () => has_output(player)) else continue

    // Only a write shows that a client has hung up with lines unread, so every line that has to
    // wait needs a reply. It gets just one, however often a message interrupts the wait.
    var owes_blank = is_blank(line)
    while allowance.try_take(pace, Clock.monotonic()) is :wait(delay) {
      if owes_blank { connection.send("\n") }
      owes_blank = false

      // The outbox is still sent while a line waits, or the others' talk could fill it.
      if not send_outbox(edit connection, player) { return }
      connection.flush()
      _ = output_added.wait_until(delay, () => has_output(player))
      if not tasks.may_wait() { fail listener.EndReason.draining }
    }

    began = Clock.monotonic()
    obey(player, line)

    // Without this rest, someone who types ahead would have the computer answer all her lines
    // before other houses heard anything. Yielding isn't enough to give them a turn.
    if Clock.monotonic() - began >= slow_line {
      if not send_outbox(edit connection, player) { return }
      connection.flush()
      _ = tasks.sleep(1ms)  // The next read notices a shutdown.
    }
  }
}

// Too long a line of spaces isn't blank, since it's answered with a refusal.
fn is_blank(line: [u8]) -> Bool { line.size <= max_line_size and line.trim().is_empty() }

fn has_output(player: Name) -> Bool { shared_state.read(Shared, state => state.has_output(player)) }

// Returns false if the connection is to end.
fn send_outbox(edit connection: listener.Connection, player: Name) -> Bool {
  outbox = shared_state.change(Shared, (state, _) => state.take_outbox(player))
  connection.send(outbox.text)
  connection.mark_idle()
  not outbox.is_last
}

fn obey(player: Name, line: [u8]) {
  {
    order = command.parse(line)
    shared_state.change(Shared, (state, tx) => state.obey(edit tx, player, order))
  } catch refusal {
    reply = "! {refusal.explanation()}"
    shared_state.change(Shared, (state, tx) => state.tell(edit tx, player, reply))
  }
}

// The listener calls this whenever a connection ends, unless handle_connection returned normally.
pub fn send_goodbye(socket: net.Conn, reason: listener.EndReason) {
  match reason {
    :full => _ = Net.write(socket, "The server is full. Try again later.\n")
    :draining => _ = Net.write(socket, "The server is shutting down.\n")
    :idle => _ = Net.write(socket, "You were silent for too long.\n")
    :too_long => _ = Net.write(socket, "That line is too long.\n")
    :stopped(_) | :closed | :aborted => {}
  }
}
