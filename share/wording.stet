// Joins words as a sentence would, as in "altos, tenors and basses".
pub fn listed(words: [Text]) -> Text {
  if words.size <= 1 { return words.join("") }
  "{words[..words.size - 1].join(", ")} and {words[words.size - 1]}"
}

expect listed(["altos"]) == "altos"
expect listed(["altos", "tenors", "basses"]) == "altos, tenors and basses"
