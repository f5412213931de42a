test "a phrase is split at its placeholders" {
  var teller = Teller(1, 0)
  expect teller.fill_in("@! FEAR THE #.")
    == [:string(0), literal("! FEAR THE "), :string(2), literal(".")]
  expect teller.fill_in("NO REFUNDS.") == [literal("NO REFUNDS.")]
}

test "dealing names each card once" (seed: Int) {
  var teller = Teller(5, seed)
  targets = teller.deal().filter_map(statement => match statement {
    :let(variable, _) => some(variable)
    :print(_) => none
  })

  expect targets == [2, 3, 4, 5, 6, line_variable]
}

test "a reading prints six lines, ends with one, and depends only on the seed" (
  cards: Cards,
  seed: Int,
) {
  var teller = Teller(cards, seed), twin = Teller(cards, seed)
  reading = teller.reading()
  expect reading == twin.reading()
  expect reading.count(statement => statement is :print(_)) == 6
  expect reading.last() is some(:print(_))
}

fn longest(choices: [Text]) -> Text { choices.max_by(choice => choice.size) else panic("no words") }

test "the longest line is far inside BASIC's limit, and fits a terminal" {
  card = "{longest(words.qualities)} {longest(words.things)}"
  for phrase in words.verses.flat_map(phrases => phrases) {
    expect phrase.replace("@", longest(words.names)).replace("#", card).size <= 52
  }
}
