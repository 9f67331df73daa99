// Small pieces of English.

pub fn coins(count: Int) -> Text { count.with_noun("coin", "coins") }

// "Ned", "Ned and Una", or "Ned, Una and Fig".
pub fn listing(names: [Text]) -> Text {
  if names.size <= 1 { return names.join("") }
  "{names[..names.size - 1].join(", ")} and {names[names.size - 1]}"
}

expect listing(["Ned"]) == "Ned"
expect listing(["Ned", "Una", "Fig"]) == "Ned, Una and Fig"
