fn washing(times: Size) -> Text { List.filled(times, "washing").join(" ") }

expect lines("bob", :says, washing(10)) == ["bob says: {washing(7)}", "bob says: {washing(3)}"]
expect lines("bob", :whispers, "a   b  c") == ["bob whispers: a b c"]

expect lines("finn", :says, "é".repeat(40))
  == ["finn says: {"é".repeat(30)}", "finn says: {"é".repeat(10)}"]

expect lines("bob", :whispers, "é".repeat(40))
  == ["bob whispers: {"é".repeat(29)}", "bob whispers: {"é".repeat(11)}"]

// A word that fits on a line is never cut.
expect wrap("ab cd ef", 5) == ["ab cd", "ef"]
expect wrap("ab cde", 5) == ["ab", "cde"]
expect wrap("a bcdef g", 5) == ["a", "bcdef", "g"]

// One that doesn't starts a fresh line, and later words may join its end.
expect wrap("a bcdefg h ij k", 5) == ["a", "bcdef", "g h", "ij k"]
expect wrap("abcdefghij klmnop", 5) == ["abcde", "fghij", "klmno", "p"]
expect wrap("ab🦭🦭c", 5) == ["ab", "🦭", "🦭c"]
