expect PlainName.of(each("ann", "r2d2", "a".repeat(20))) is not none
expect PlainName.of(each("", "mary ann", "ann:", "a\rb", "a".repeat(21), "*ailsa", "a*")) is none
