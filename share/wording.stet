// Joins words as a sentence would, as in "altos, tenors and basses".
pub fn listed(words: [Text]) -> Text { joined(words, "and") }

// The same for a choice, as in "altos, tenors or basses".
pub fn alternatives(words: [Text]) -> Text { joined(words, "or") }

fn joined(words: [Text], conjunction: Str) -> Text {
  if words.size <= 1 { return words.join("") }
  "{words[..words.size - 1].join(", ")} {conjunction} {words[words.size - 1]}"
}

pub fn capitalized(sentence: Str) -> Text {
  initial = sentence.first_bytes(1)
  "{initial.upper_ascii()}{sentence[initial.size..]}"
}

expect listed(["altos"]) == "altos"
expect listed(["altos", "tenors", "basses"]) == "altos, tenors and basses"
expect alternatives(["the altos", "the basses"]) == "the altos or the basses"
expect capitalized("the altos") == "The altos"
