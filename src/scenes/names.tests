// The first question, which asks a client's name.
import tasks
import server/scenarios { close, wait, write_bytes }
import /src/main { with_server }
import ./helpers { arrive, greeting, receive, send }

const question = "What is your name?\n"
const name_rule = "! A name is one word of up to 20 letters (a to z) and digits.\n"

type Answer =
  | taken
  | empty
  | blank
  | accented
  | two_words
  | too_long
  | control
  | starred
  | other_protocol

table line_for(answer: Answer) -> Str {
  :taken          => "ann"
  :empty          => ""
  :blank          => " \r"
  :accented       => "Màiri"
  :two_words      => "mary ann"
  :too_long       => "abcdefghijklmnopqrstu"
  :control        => "bo\u{1b}[D"
  :starred        => "*ailsa"
  :other_protocol => "EHLO there"
}

test "a name is held until its connection ends" with scenarios {
  with_server(() => {
    arrive("ann")
    expect send("other", " Ann\r") == "{greeting}! That name is taken.\nWhat is your name?\n"
    close("ann")
    wait(1s)
    expect send("other", "ann").starts_with("Welcome, ann.")
  })
}

test "of those who ask for a name at once, one gets it" with scenarios {
  with_server(() => {
    replies = simulate(only: [], () => tasks.map_index(3, i => send("client-{i}", "ann")))
    expect replies.count(reply => reply.contains("Welcome")) == 1
    expect replies.count(reply => reply.contains("taken")) == 2
  })
}

test "after a slip at the first question, it's asked again" with scenarios {
  with_server(() => {
    arrive("ann")
    expect send("other", "") == greeting + name_rule + question
    expect send("other", "ann") == "! That name is taken.\n{question}"
    expect send("other", "mary ann") == name_rule + question
    expect send("other", "mairi").starts_with("Welcome, mairi.")
  })
}

test "only the third answer that breaks the rule ends the connection" (answers: List<Answer>)
    with scenarios {
  with_server(() => {
    arrive("ann")
    expect receive("other") == greeting
    var slips = 0
    for answer in answers {
      if answer is :taken {
        expect send("other", line_for(answer)) == "! That name is taken.\n{question}"
      } else if slips < 2 {
        expect send("other", line_for(answer)) == name_rule + question
        slips += 1
      } else {
        reply = write_bytes("other", "{line_for(answer)}\nbo\n", 1s)
        expect reply.bytes() == name_rule and reply.is_closed()
        return
      }
    }

    expect send("other", "bo").starts_with("Welcome, bo.")
  })
}

test "a client that repeats a slip is given the rule three times" with scenarios {
  with_server(() => {
    reply = write_bytes("a", "Màiri\n".repeat(3), 1s)
    expect reply.bytes() == greeting + (name_rule + question).repeat(2) + name_rule
    expect reply.is_closed()
  })
}

// Its first two lines would only be two slips, and its body could then play.
test "a web request is dropped at once" with scenarios {
  request = each("GET / HTTP/1.1", "POST /play HTTP/1.0")
  with_server(() => {
    expect receive("a") == greeting
    reply = write_bytes("a", "{request}\r\n\r\nann\n", 1s)
    expect reply.bytes() == "" and reply.is_closed()
  })
}

test "a line of over 512 bytes at the first question ends the connection" with scenarios {
  with_server(() => {
    expect send("a", "x".repeat(512)) == greeting + name_rule + question
    reply = write_bytes("a", "{"x".repeat(513)}\n", 1s)
    expect reply.bytes() == "That line is too long.\n" and reply.is_closed()
  })
}

test "a client has a minute to give a name, after a slip too" with scenarios {
  has_slipped = each(false, true)
  with_server(() => {
    expect receive("a") == greeting
    if has_slipped { expect send("a", "") == name_rule + question }
    wait(55s)
    expect receive("a") == ""
    wait(5s)
    reply = write_bytes("a", "", 1s)
    expect reply.bytes() == "You were silent for too long.\n"
    expect reply.is_closed()
  })
}
