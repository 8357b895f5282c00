// The pace at which lines are read, and what a player is sent while they wait.
import tasks
import server/scenarios { checkpoint, wait, write_bytes, write_bytes_until }
import /src/main { with_server }
import ./helpers {
  Stage, arrive, bring_bo_to, gather, kinds_of_line, receive, send, start_game, too_long,
}

table WaitingLine | line: Text      | answer: Text {
  empty           | ""              | "\n"
  spaces          | " ".repeat(512) | "\n"
  too_many_spaces | " ".repeat(513) | too_long
  request         | "who"           | "House croft: the selkie is ann. Spirits: bob.\n"
  slip            | "join"          | "! Put it like this: join NAME\n"
}

// These fill the longest line that can be typed. After the longest name, no two fit on one line.
const sprawling_words: List<Text> = List.filled_by(21, i => "x".repeat(if i < 5 { 24 } else { 23 }))

// After the lag, Sula sends the input and reads, while four others each say all that they can at
// once. Returns how many of their 200 speeches she hears whole, with nothing between the lines.
fn heard_in_uproar(input: Str, lag: Duration = 0s) -> Int {
  talkers = List.filled_by(4, i => "{i}".repeat(20))
  gather("croft", ["sula", talkers[0], talkers[1], talkers[2], talkers[3]])
  (heard, _) = tasks.all(
    () => {
      _ = tasks.sleep(lag)
      write_bytes_until("sula", input, 3s, _ => false).bytes().utf8_lossy()
    },
    () => tasks.map(talkers, talker => {
      _ = tasks.sleep(520ms)
      write_bytes(talker, "say {sprawling_words.join(" ")}\n".repeat(50), 1s)
    }),
  )
  speeches = talkers.map(talker => sprawling_words.map(word => "{talker} says: {word}\n").join(""))
  speeches.sum(speech => heard.count(speech))
}

test "a flood of lines is slowed down, and none is lost" with scenarios {
  with_server(() => {
    gather("croft", ["ann", "bo"])
    _ = write_bytes("ann", "{"\n".repeat(100)}say done\n", 1s)
    expect receive("bo") == ""
    wait(5s)
    expect receive("bo") == "ann says: done\n"
  })
}

test "the first 50 lines are read at once, and then 10 a second" with scenarios {
  with_server(() => {
    arrive("ann")
    since = checkpoint()
    count = each(1, 50, 51, 80)
    _ = write_bytes_until(
      "ann",
      "who\n".repeat(count),
      10s,
      reply => reply.bytes().utf8_lossy().count("\n") == count,
    )

    // This counts whole tenths of a second, as the simulated network adds part of one. The client
    // waits one more after the last reply.
    expect (checkpoint().at - since.at) / 100 == max(count - 50, 0) + 1
  })
}

test "tries at a name that's taken are slowed down too" with scenarios {
  with_server(() => {
    arrive("ann")
    since = checkpoint()
    reply = write_bytes_until("other", "ann\n".repeat(68) + "bo\nquit\n", 10s, _ => false)
    expect reply.bytes().utf8_lossy().count("taken") == 68
    expect reply.bytes().ends_with("Fair winds.\n")
    expect (checkpoint().at - since.at) / 100 == 20
  })
}

test "lines are read at the same pace, whatever they are and whenever they come" with scenarios {
  stage = each(Stage.all)
  line = if stage is :unnamed { "sula" } else { each(kinds_of_line) }
  with_server(() => {
    bring_bo_to(stage)
    since = checkpoint()

    // The last line is too long, so the connection ends once the 80 before it have been read.
    _ = write_bytes_until("bo", "{line}\n".repeat(80) + "x".repeat(16_400), 10s, _ => false)
    expect (checkpoint().at - since.at) / 100 == 30
  })
}

test "a long line counts as one for the pace, and gets one answer even if it waits" with scenarios {
  line = each("x", " ").repeat(1100)
  with_server(() => {
    bring_bo_to(:playing)
    since = checkpoint()
    reply = write_bytes_until("bo", "{line}\n".repeat(59) + "quit\n", 10s, _ => false)
    expect reply.bytes() == too_long.repeat(59) + "Fair winds.\n"
    expect (checkpoint().at - since.at) / 100 == 10
  })
}

test "ten blank lines that wait get ten back, while another player talks" with scenarios {
  with_server(() => {
    start_game()
    wait(10s)
    (heard, _) = tasks.all(
      () => write_bytes_until("ann", "\n".repeat(60), 3s, _ => false).bytes().utf8_lossy(),
      () => {
        for _ in 0..6 {
          _ = write_bytes_until("bob", "say hi\n".repeat(5), 30ms, _ => true)
        }
      },
    )
    expect heard.count("bob says: hi\n") == 30
    expect heard.replace("bob says: hi\n", "") == "\n".repeat(10)
  })
}

test "each line that waits gets one answer, whenever others speak" (
  lines: [WaitingLine; 12],
  pauses: [u8; 12],
  is_crlf: Bool,
) with scenarios {
  ending = if is_crlf { "\r\n" } else { "\n" }
  input = ending.repeat(50) + lines.map(each => each.line + ending).join("")
  with_server(() => {
    gather("croft", ["ann", "bob"])
    (heard, _) = tasks.all(
      () => write_bytes_until("ann", input, 10s, _ => false).bytes().utf8_lossy(),
      () => for pause in pauses {
        _ = tasks.sleep(Duration.from_ms(pause))
        _ = send("bob", "say hi")
      },
    )
    expect heard.count("bob says: hi\n") == pauses.size
    expect heard.replace("bob says: hi\n", "") == lines.map(each => each.answer).join("")
  })
}

test "a player whose reading lags a little isn't cut off by the others' talk" with scenarios {
  with_server(() => { expect heard_in_uproar("", lag: 1s) == 200 })
}

test "a player whose own lines are waiting isn't cut off by the others' talk" with scenarios {
  with_server(() => { expect heard_in_uproar("who\n".repeat(80)) == 200 })
}

test "a player who keeps reading hears all that's said, whatever she is sending" with scenarios {
  line = each(kinds_of_line.filter(kind => kind != "leave"))
  input = each(line, "{line}\n", "{line}\n".repeat(80))
  with_server(() => { expect heard_in_uproar(input) == 200 })
}
