test "each refusal of a move says why" {
  reasons: List<(Refusal, Text)> = [
    (:not_a_wrapper(:kilt), "The kilt isn't a sheet, a sack or a basket."),
    (:not_in_sight(:linen), "The linen sheet isn't lying in the open."),
    (:empty(:flour), "the flour sack is empty"),
    (:different_rooms, "different rooms"),
    (:inside_itself, "inside itself"),
    (:changes_nothing, "change nothing"),
    (:bares_skin, "sealskin in plain sight"),
    (:too_heavy(14), "over a stone (14 lb)"),
    (:already_carried(:skin), "The sealskin has already been carried"),
    (:out_of_breath, "haven't the breath"),
    (:only_for_spirits, "Only a spirit"),
    (:only_for_selkie, "Only the selkie"),
    (:not_your_turn("bo"), "It's bo's turn."),
  ]

  for (refusal, words) in reasons { expect refusal.explanation().contains(words) }
}
