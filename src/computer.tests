import ./narrator
import ./samples { pass_until_bell, play_all, sample_game }

test "the computer selkie makes the same moves for as long as she's told the same" (seed: Int) {
  var a = sample_game(["bo"]), b = sample_game(["bo"])
  play_all(edit b, [:trick(:swap(:skin, :kilt)), :trick(:swap(:cloak, :coat))])
  loop {
    pass_until_bell(edit a)
    pass_until_bell(edit b)
    if a.is_over() or narrator.news(a, "sula", 0) != narrator.news(b, "sula", 0) { break }
    move = choose(a, seed)
    expect choose(b, seed) == move
    a.play("sula", move)
    b.play("sula", move)
  }
}
