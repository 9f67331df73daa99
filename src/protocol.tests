test "case and spacing don't matter" {
  expect parse("  SEND  Mill\tHazel fig ") == :command(:send(:mill, ["hazel", "fig"]))
  expect parse(" ") == :blank
}

test "imagine takes goats to send, goats for a hurdle, or both" {
  expect parse("imagine mill hazel") == :imagine(:mill, ["hazel"], [])
  expect parse("imagine mill HURDLE fig") == :imagine(:mill, [], ["fig"])
  expect parse("imagine mill hazel hurdle fig hazel")
    == :imagine(:mill, ["hazel"], ["fig", "hazel"])
}

test "a mistake is explained" {
  expect parse("imagine mill") fails :usage("imagine GARDEN GOAT...")
  expect parse("imagine mill {each("", "hazel")} hurdle") fails :usage(
    "imagine GARDEN [GOAT...] hurdle GOAT..."
  )
  expect parse("imagine_hurdle mill fig") fails :unknown_command
  expect parse("send mill") fails :usage("send GARDEN GOAT...")
  expect parse("look moon") fails :no_such_garden
  expect parse("found {each("a", "(parish)", "göats", "seventeen-letters")}") fails :bad_firm_name
}

test "a refusal never repeats a player's control characters" (form: Form, rest: List<u8>) {
  _ = parse(concat(["{form.verb()} ", rest])) catch reason {
    expect reason.explain().bytes.all(c => c is ' '..='~')
  }
}
