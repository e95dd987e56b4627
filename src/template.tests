fn parsed(text: Str) -> Template { Template.parse(text, Alphabet.parse("0O1")) }

test "each wildcard has its own alphabet" {
  places = parsed("*#?").places(Confusables.parse("0O,59,BDP", Set()))
  expect places[0].value == [2, 1]
  expect places.map(place => (place.sum(), place.size)) == [(3, 2), (10, 9), (26, 24)]
}

test "fixed characters add length and nothing else" {
  confusables = Confusables.parse("0O", Set())
  template = parsed(`BO0K-\#*-#\\`)
  expect template.places(confusables) == parsed("*#").places(confusables)
  expect (template.length(), template.random_length()) == (10, 2)
}

test "a template is written as it was read" {
  text = each("BK-??##", `\#\?\*\\*`, "Zürich ##")
  expect parsed(text).text() == text
}

test "a template that's likely a mistake is refused" {
  expect parsed(each("", "BK-XXXX", `\#`)) fails :no_wildcard
  expect parsed(each(`#\`, `\d#`)) fails :bad_escape
  expect parsed("#\n") fails Problem.unreadable
}

test "a template grows at its last random character, and shrinks from the end" {
  template = parsed("BK-??-#/7")
  expect [1, 2, 3, 5].map(length => template.resized(length).text())
    == ["BK-?-/7", "BK-??-/7", "BK-??-#/7", "BK-??-###/7"]
}

// The claims about which jobs are never refused suppose this of them.
test "the groups in README.md give each sound one, two or five characters" {
  template = Template.parse("#?*", Alphabet.parse("0-9A-Z"))
  places = template.places(Confusables.parse("0O,1I,MN,FS,BDPTV", Set()))
  expect places.map(place => place.sum()) == [10, 26, 36]
  expect places.all(place => place.all(weight => weight is 1 | 2 | 5))
}
