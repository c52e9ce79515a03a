import ./helpers { parsed }

fn worded(text: Str, count: Size) -> Text {
  var input = scan.new("\"{text}\"")
  wording = parse_wording(edit input, parsed(`x{n: 0..999}`)) catch error {
    return "{error.column}: {error.message}"
  }

  wording.term(Map.of_pairs([("n", count)]))
}

test "a count can be written in digits, as a number of times or by repeating a word" {
  expect worded(`tier {n} supplier`, 2) == "tier 2 supplier"
  expect [1, 2, 3].map(count => worded(`{n:times}`, count)) == ["once", "twice", "3 times"]
  expect worded(`{n:repeat great-}aunt`, 2) == "great-great-aunt"
  expect worded(`{n:repeat great-}aunt`, 0) == "aunt"
}

test "an ordinal is a word up to tenth" {
  expect [1, 2, 10, 11, 12, 13, 21, 22, 23, 24, 111]
      .map(count => worded(`{n:ordinal}`, count))
      .join(" ")
    == "first second tenth 11th 12th 13th 21st 22nd 23rd 24th 111th"
}

test "a doubled quote or brace stands for itself" { expect worded(`""a"" {{n}`, 1) == `"a" {n}` }

test "a mistake is reported with its column" {
  expect worded(`{m}`, 1) == `3: no count is named "m"`
  expect worded(`{n:roman}`, 1) == "5: expected ordinal, times or repeat TEXT"
}
