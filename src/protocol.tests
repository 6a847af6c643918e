const vocabulary: List<Text> = [
  "join", "login", "help", "chart", "news", "inhabit", "forget", "all", "when", "always", "heard",
  "prey", "above", "fed", "swim", "up", "bud", "signal", "hello", "follow", "on", "diary", "feed",
  "head", "0", "1", "-1", "61", "9223372036854775807", "-9223372036854775808",
  "99999999999999999999",
]

// The only thing that can fail these tests is a panic.
test "any bytes are a request or a refusal" (line: List<u8>) {
  _ = parse(line) catch _ { Request.nothing }
}

test "any of the game's words, in any order, are a request or a refusal" (picks: List<u8>) {
  words = picks.first_items(6).map(pick => vocabulary[Int(pick) % vocabulary.size])
  _ = parse(words.join(" ")) catch _ { Request.nothing }
}

test "capital letters and extra spaces make no difference" {
  expect parse("  When HEARD\talarm  Swim Up \r") == parse("when heard alarm swim up")
}
