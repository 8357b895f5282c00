import ./samples { pass_until_bell, play_all, sample_game }

test "the selkie sees outer bundles and their weights" {
  expect look(sample_game(["bo"]), "sula") == """
      WASH HOUSE (a sniff gets through 1 layer)
        cotton sheet    2 lb
        flour sack      8 lb
        willow basket  11 lb
        apron           1 lb
      DRYING GREEN (a sniff gets through 3 layers)
        tartan sheet    4 lb
        meal sack       8 lb
        reed basket    11 lb
      IRONING ROOM (a sniff gets through 2 layers)
        patched sheet   5 lb
        peat sack       8 lb
        hazel basket   11 lb
    It's bo's turn. 4 tricks before bell 1, and the selkie has 0 breaths saved.
    """
}

test "spirits see inside, and see each other's tricks" {
  var game = sample_game(["bo", "cy"])
  game.play("bo", :trick(:pack(:apron, :willow)))
  told = news(game, "cy", 1)
  expect told.starts_with("bo packs the apron in the willow basket.\n")
  expect told.contains("willow basket  12 lb [linen sheet 7 [SEALSKIN 5], apron 1]\n")
  expect told.contains("> Your turn") and not news(game, "bo", 1).contains("> Your turn")
}

test "unwrapping shows the next layer only" {
  var game = sample_game(["bo"])
  pass_until_bell(edit game)
  game.play("sula", :unwrap(:willow))
  expect news(game, "sula", game.history.size - 1) == """
    The selkie unwraps the willow basket: linen sheet (7 lb).
    > Your turn, with 1 breath: sniff ROOM (1), unwrap A (2), or wait.
    """
}

test "unwrapping shows all that the wrapper held" {
  var game = sample_game(["bo"])
  play_all(edit game, [:trick(:pack(:apron, :flour)), :trick(:pack(:cotton, :flour))])
  pass_until_bell(edit game)
  game.play("sula", :unwrap(:flour))
  expect news(game, each("sula", "bo"), game.history.size - 1).starts_with(
    "The selkie unwraps the flour sack: cotton sheet (2 lb), kilt (5 lb), apron (1 lb).\n"
  )
}

test "players hear why a search ended, and when the tide is near" {
  var game = sample_game(["bo"])
  for bell in 1..=4 {
    pass_until_bell(edit game)
    expect news(game, "sula", game.history.size - 1).contains("about to turn") == (bell == 4)
    for sniff in 1..=3 {
      game.play("sula", :sniff(:wash))
      told = news(game, "sula", game.history.size - 1)
      expect told.contains("Out of breath") == (sniff == 3 and bell < 4)
    }
  }
}

// All that the selkie is told during these tricks, if she looks after each one.
fn heard_during(tricks: [Trick]) -> Text {
  var game = sample_game(["bo", "cy"]), heard = ""
  for trick in tricks {
    since = game.history.size
    play_all(edit game, [:trick(trick)])
    heard.add(news(game, "sula", since) + look(game, "sula"))
  }

  heard
}

test "tricks that leave the outsides as they were sound just like passing" {
  busy = heard_during([
    :unpack(:linen),
    :swap(:skin, :kilt),
    :swap(:blanket, :quilt),
    :pack(:linen, :willow),
  ])
  expect busy == heard_during([:pass, :pass, :pass, :pass])
}

test "before the bell, any trick sounds like a pass" (trick: Trick) {
  heard = heard_during([trick]) catch _ { return }  // She isn't told of a trick that's refused.
  expect heard == heard_during([:pass])
}
