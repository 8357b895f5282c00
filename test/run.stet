// Plays many full houses at once against the built server, over real sockets: first of people, and
// then of computer players. PROGRAM is the server's path, and PORT is a free port.
import exec
import net
import settings
import tasks
import unix

const house_count = 80

type Client { socket: net.Conn, unread: Text = "" }

fn Client.send(self, line: Str) { @socket.add("{line}\n".bytes) }

// Reads up to the end of the wanted text.
fn Client.hear(edit self, wanted: Str) {
  while not @unread.contains(wanted) {
    :whole(some(bytes)) = tasks.within(60s, () => @socket.next()) else panic("never heard {wanted}")
    @unread.add(bytes.utf8_lossy())
  }

  @unread = @unread.cut_text(wanted).1 else panic("the text was just found")
}

// The first of the five clients is the selkie.
fn fill_house(port: net.Port, house: Int) -> List<Client> {
  var clients = List<Client>()
  for seat in 0..5 {
    var client = Client { socket: net.connect("127.0.0.1", port) }
    client.hear("What is your name?")
    client.send("h{house}p{seat}\njoin house{house}")
    client.hear("comes in")
    clients.push(client)
  }

  clients
}

fn play_bell(edit clients: List<Client>, bell: Int) {
  for seat in 1..5 {
    clients[seat].hear("> Your turn")
    clients[seat].send("pass")
  }

  // Her last search left prompts unread, so only the bell shows that it's her turn.
  clients[0].hear("Bell {bell} of 4 rings")
  clients[0].hear("> Your")
  clients[0].send("sniff wash\nsniff dry\nsniff iron")
}

// A hundred people, each alone in a house, who summon this part four times.
fn summon_computers(port: net.Port, part: Str) -> List<Client> {
  var clients = List<Client>()
  for house in 0..100 {
    var client = Client { socket: net.connect("127.0.0.1", port) }
    client.send("{part}{house}\njoin {part}{house}" + "\nsummon {part}".repeat(4))
    client.hear("*dougal comes in")
    clients.push(client)
  }

  clients
}

fn all_hear_within_a_second(edit clients: List<Client>, wanted: Str) {
  began = Clock.monotonic()
  for edit client in clients { client.hear(wanted) }
  took = Clock.monotonic() - began
  if took >= 1s { panic("a house waited {took} to hear {wanted}") }
}

fn play_the_computer(port: net.Port) {
  var spirits = summon_computers(port, "selkie")
  for client in spirits { client.send("start\npass") }
  all_hear_within_a_second(edit spirits, "\nThe selkie ")

  // These type eight whole games ahead, which is as much as is read in one burst.
  var selkies = summon_computers(port, "spirit")
  for client in selkies { client.send("start\nwait\nwait\nwait\nwait\n".repeat(8)) }
  for _ in 0..32 { all_hear_within_a_second(edit selkies, "> Your") }
}

fn main() {
  program = Env.get("PROGRAM") else panic("PROGRAM isn't set")
  port = settings.port("PORT") else panic("PORT isn't set")
  command = exec.any_program(program, ["--listen", "127.0.0.1:{port}"])
  :started(server) = exec.start(command, exec.Start { output: :pipe, error: :inherit })
    else panic("the server didn't start")
  if Exec.stream(server, :output)?.next() is none { panic("the server didn't start") }

  var houses = List<List<Client>>()
  for house in 0..house_count { houses.push(fill_house(port, house)) }
  for clients in houses { clients[0].send("start") }
  for bell in 1..=4 {
    for edit clients in houses { play_bell(edit clients, bell) }
  }

  // A line may have 512 bytes, and only one of over 16,384 ends the connection.
  speech = "x".repeat(508)
  for house in 0..house_count {
    edit clients = houses[house]
    for edit client in clients { client.hear("The spirits win! ***\n--- The skin's journey") }
    clients[0].send("say {speech}")
    prefix = "h{house}p0 says: "
    lines = speech.bytes.chunks(72 - prefix.size).map(chunk => "{prefix}{chunk.utf8_lossy()}\n")
    for edit client in clients { client.hear(lines.join("")) }
    clients[0].send("say {speech}x\n{"x".repeat(16_384)}\r\nwho")
    clients[0].hear("! That line is too long. The most is 512 bytes.\n".repeat(2) + "House")
    clients[0].send("x".repeat(16_385))
    clients[0].hear("That line is too long.\n")
    clients[1].hear("has left")
  }

  play_the_computer(port)

  // On Windows, :term is a kill.
  stopped = exec.stop(server, :term, 10s)
  if stopped is not :exited(0) and Process.system() is not :windows {
    panic("the server didn't stop cleanly")
  }
}
