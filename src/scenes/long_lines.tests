// Lines at and over the limits of 512 and 16,384 bytes.
import random
import server/scenarios { write_bytes }
import /src/main { with_server }
import ./helpers {
  Stage, bring_bo_to, expect_first_trick_is_unplayed, kinds_of_line, receive, send, start_game,
  too_long,
}

type LongSize = Int where 513 <= it <= 16_384
type Filler = u8 where it != '\n'

test "too long a say is refused, and the spirit plays on" with scenarios {
  with_server(() => {
    start_game()
    expect send("bob", "say {"привет ".repeat(40)}") == too_long
    expect_first_trick_is_unplayed()
  })
}

test "a line may have 512 bytes, not counting its ending" with scenarios {
  ending = each("", "\r")
  with_server(() => {
    start_game()
    speech = "bob says: {"x".repeat(62)}\n".repeat(8) + "bob says: {"x".repeat(12)}\n"
    expect send("bob", "say {"x".repeat(508)}{ending}") == speech
    expect receive("ann") == speech
    expect send("bob", "say {"x".repeat(509)}{ending}") == too_long
    expect send("bob", "{" ".repeat(600)}quit{ending}") == too_long
    expect_first_trick_is_unplayed()
  })
}

test "a player hears others partway through a line of 16,384 bytes, and is dropped for one more"
    with scenarios {
  ending = each("", "\r")
  with_server(() => {
    start_game()
    expect write_bytes("bob", "x".repeat(16_384) + ending, 1s).bytes() == ""
    _ = send("ann", "say hello")
    expect receive("bob") == "ann says: hello\n"
    expect send("bob", "\nwho") == "{too_long}House croft: the selkie is ann. Spirits: bob.\n"

    reply = write_bytes("bob", "{"x".repeat(16_385)}{ending}\n", 1s)
    expect reply.bytes() == "That line is too long.\n" and reply.is_closed()
    expect receive("ann").contains("*ailsa stands in for bob.")
  })
}

test "any long line, however it arrives, is refused once and does nothing else" (
  size: LongSize,
  filler: Filler,
  seed: u32,
) with scenarios {
  var rng = random.new(seed)
  stage = [Stage.named, :seated, :playing][rng.below(3)]
  kinds = kinds_of_line + ["quit", "GET / HTTP/1.1"]
  words = " {kinds[rng.below(kinds.size)].first_bytes(size - 2)} "
  padding = List.filled(size - words.size, if rng.chance(0.5) { u8(' ') } else { u8(filler) })
  line = if rng.chance(0.5) { concat([words, padding]) } else { concat([padding, words]) }
  input = concat([line, if rng.chance(0.5) or line.ends_with("\r") { "\r\n" } else { "\n" }])
  pause_at = rng.below(input.size)
  with_server(() => {
    bring_bo_to(stage)
    as_it_was = send("bo", "who\nlook")
    expect write_bytes("bo", input[..pause_at], 1s).bytes() == ""
    expect write_bytes("bo", input[pause_at..], 1s).bytes() == too_long
    expect send("bo", "who\nlook") == as_it_was
    expect receive("sula") == ""
  })
}
