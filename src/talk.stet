// Handles one connection: asks for a name, and then reads commands and sends the player's outbox.
import net
import rate_limit { Bucket, BucketLimit }
import shared_state
import tasks
import server/listener
import ./command { max_line_size }
import ./name { Name, PlainName }
import ./village { Shared }

// A player's line is read whole up to this size, so that one that's too long for a command can be
// refused like any other slip. A longer one ends the connection.
const max_read_size = 16_384

// A client that gives this many bad names is dropped, since it may be speaking some other protocol.
// The listener drops a web request by itself.
const max_slips = 3

// Lines that come faster than this wait, so that one client can't keep the server busy, or flood
// the others' outboxes.
const pace = BucketLimit { n: 10, per: 1s, burst: 50 }

// A line that sets computer players thinking takes longer than this, and others seldom do.
const slow_line = 50us

pub const options: listener.Options = listener.Options {
  shutdown_timeout: 4s,
  limits: tasks.Limits { cpu: :per_slice(10s), memory: 4 << 20 },
  files_per_connection: 0,
  // One outbox may be on its way out while the next fills, and a line is copied as it's read.
  memory_per_connection: 2 * (village.max_outbox_size + max_read_size) + (32 << 10),
}

// What a player's connection waits for next: a line, the time to obey one that came too soon, or
// the end of a rest.
type Wait = input | pace(line: List<u8>, delay: Duration) | rest

// However the connection ends, even in a panic, its Guest is dropped, and that frees its seat.
unique type Guest { player: Name } cleanup depart(player)

fn depart(player: Name) {
  shared_state.change(Shared, (state, tx) => state.depart(edit tx, player))
}

pub fn handle_connection(edit connection: listener.Connection) {
  var allowance = Bucket.full(pace, Clock.monotonic())
  connection.send("~~~ The Selkie's Washing Day ~~~\n")

  guest = ask_name(edit connection, edit allowance) else return
  connection.send("Welcome, {guest.player}. Type help for the rules.\n")
  connection.send("To play, agree on a house name that others won't guess, and type: join NAME\n")

  // A player may wait a long time for a turn. TCP keepalive drops a dead one.
  connection.idle_timeout = forever
  converse(edit connection, edit allowance, guest.player)
}

fn ask_name(edit connection: listener.Connection, edit allowance: Bucket) -> Guest? {
  var slips = 0
  while slips < max_slips {
    connection.send("What is your name?\n")
    connection.mark_idle()
    line = connection.read_line(max_line_size)
    while allowance.try_take(pace, Clock.monotonic()) is :wait(delay) {
      wait_for_pace(edit connection, delay)
    }

    player = PlainName.of(line.utf8_lossy().trim().lower_ascii()) else {
      connection.send("! {name.rule}\n")
      slips += 1
      continue
    }

    if shared_state.change(Shared, (state, _) => state.arrive(player)) { return Guest { player } }
    connection.send("! That name is taken.\n")
  }

  none
}

// The outbox is sent before every wait, even one for the pace, or the others' talk could fill it.
fn converse(edit connection: listener.Connection, edit allowance: Bucket, player: Name) {
  var wait = Wait.input
  while send_outbox(edit connection, player) {
    wait = match take wait {
      :input => take_line(edit connection, edit allowance, player)
      :pace(line, delay) => {
        wait_for_pace(edit connection, delay, player)
        obey_at_pace(edit allowance, player, line)
      }
      :rest => {
        rest(edit connection)
        :input
      }
    }
  }
}

// Output for the player cuts the wait for a line short.
fn take_line(edit connection: listener.Connection, edit allowance: Bucket, player: Name) -> Wait {
  output_added = village.output_for(player)
  line = connection.read_line_or(max_read_size, output_added, () => has_output(player))
    else return :input
  wait = obey_at_pace(edit allowance, player, line)

  // Only a write shows that a client has hung up with lines unread, so every line that has to wait
  // needs a reply, even a blank one.
  if wait is :pace(waiting, _) and is_blank(waiting) { connection.send("\n") }
  wait
}

// Obeys the line if the pace allows, or else gives it back to wait.
fn obey_at_pace(edit allowance: Bucket, player: Name, take line: List<u8>) -> Wait {
  began = Clock.monotonic()
  if allowance.try_take(pace, began) is :wait(delay) { return :pace(line, delay) }
  obey(player, line)
  if Clock.monotonic() - began >= slow_line { :rest } else { :input }
}

// Once the client has a name, output for that player cuts the wait short.
fn wait_for_pace(edit connection: listener.Connection, delay: Duration, player: Name? = none) {
  connection.flush()
  if player is some(named) {
    _ = village.output_for(named).wait_until(delay, () => has_output(named))
  } else {
    _ = tasks.sleep(delay)
  }

  if not tasks.may_wait() { fail listener.EndReason.draining }
}

// Without this rest, someone who types ahead would have the computer answer all her lines before
// other houses heard anything. Yielding isn't enough to give them a turn.
fn rest(edit connection: listener.Connection) {
  connection.flush()
  _ = tasks.sleep(1ms)  // The next read notices a shutdown.
}

// Too long a line of spaces isn't blank, since it's answered with a refusal.
fn is_blank(line: [u8]) -> Bool { line.size <= max_line_size and line.trim().is_empty() }

fn has_output(player: Name) -> Bool { shared_state.read(Shared, state => state.has_output(player)) }

// Returns false if the connection is to end.
fn send_outbox(edit connection: listener.Connection, player: Name) -> Bool {
  outbox = shared_state.change(Shared, (state, _) => state.take_outbox(player))
  connection.send(outbox.text)
  connection.mark_idle()
  not outbox.is_last
}

fn obey(player: Name, line: [u8]) {
  {
    order = command.parse(line)
    shared_state.change(Shared, (state, tx) => state.obey(edit tx, player, order))
  } catch refusal {
    reply = "! {refusal.explanation()}"
    shared_state.change(Shared, (state, tx) => state.tell(edit tx, player, reply))
  }
}

// The listener calls this whenever a connection ends, unless handle_connection returned normally.
pub fn send_goodbye(socket: net.Conn, reason: listener.EndReason) {
  match reason {
    :full => _ = Net.write(socket, "The server is full. Try again later.\n")
    :draining => _ = Net.write(socket, "The server is shutting down.\n")
    :idle => _ = Net.write(socket, "You were silent for too long.\n")
    :too_long => _ = Net.write(socket, "That line is too long.\n")
    :stopped(_) | :closed | :aborted => {}
  }
}
