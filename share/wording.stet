// Joins words as a sentence would, as in "altos, tenors and basses".
pub fn listed(words: [Text], between: Str = ", ", before_last: Str = " and ") -> Text {
  if words.size <= 1 { return words.join("") }
  "{words[..words.size - 1].join(between)}{before_last}{words[words.size - 1]}"
}

expect listed(["altos"]) == "altos"
expect listed(["altos", "tenors", "basses"]) == "altos, tenors and basses"
