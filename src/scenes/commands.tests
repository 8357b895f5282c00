// Help, and the answers to lines that aren't quite commands.
import server/scenarios
import /src/main { with_server }
import ./helpers { arrive, expect_first_trick_is_unplayed, gather, receive, send, start_game }

test "help fits a terminal, and needs no house" with scenarios {
  with_server(() => {
    arrive("ann")
    rules = send("ann", "help")
    expect rules.contains("1 layer in wash, 3 in dry or 2 in iron")
    expect rules.contains("carried again before the bell")
    expect rules.contains("(was 11 lb) marks a bundle whose weight has changed")
    expect rules.contains("at most 512 bytes")
    expect rules.contains("Her search ends by itself with her last breath")
    for words in ["summon spirit", "summon selkie", "dismiss NAME", "stands in"] {
      expect rules.contains(words)
    }

    expect rules.lines().all(line => line.size <= 80)
  })
}

test "rules, ? and help with more words each get just what help gets" with scenarios {
  with_server(() => {
    arrive("ann")
    rules = send("ann", "help")
    for line in ["rules", "?", "HELP me"] { expect send("ann", line) == rules }
  })
}

test "a command with a word too many is refused" with scenarios {
  with_server(() => {
    gather("Croft", ["ann"])
    for line in ["quit now", "leave croft", "look around", "start game"] {
      expect send("ann", line) == "! That isn't a command. Type help to see them.\n"
    }

    expect send("ann", "join two words") == "! Put it like this: join NAME\n"
  })
}

test "a move with too few or too many pieces is shown its form, even out of turn" with scenarios {
  with_server(() => {
    gather("croft", ["ann", "bob"])
    _ = send("bob", "start")
    _ = receive("ann")
    expect send("bob", "unpack\nunpack kilt coat") == "! Put it like this: unpack kilt\n".repeat(2)
    expect send("bob", "carry\ncarry willow reed") == "! Put it like this: carry willow\n".repeat(2)
    expect send("bob", "swap kilt") == "! Put it like this: swap skin with kilt\n"
    expect send("bob", "swap kilt with kilt") == "! That would change nothing.\n"
    expect receive("ann") == ""
    expect send("ann", "unwrap") == "! Put it like this: unwrap willow\n"
  })
}

test "a player who names only a kind of wrapper is asked which, at no cost" with scenarios {
  with_server(() => {
    start_game()
    expect send("bob", "pack shawl in the sack")
      == "! Which sack? Name it by its first word, as in flour.\n"
    expect send("bob", "carry sheet") == "! Which sheet? Name it by its first word, as in linen.\n"
    expect send("bob", "pack sock with peat").starts_with("! There is no \"sock\" here.")
    expect send("bob", "pack peat with shawl") == "! Put it like this: pack kilt in linen\n"
    expect_first_trick_is_unplayed()

    _ = send("bob", "pass\npass\npass")
    _ = receive("ann")
    expect send("ann", "unwrap basket")
      == "! Which basket? Name it by its first word, as in willow.\n"
    expect send("ann", "look").contains("> Your turn, with 3 breaths")
  })
}
