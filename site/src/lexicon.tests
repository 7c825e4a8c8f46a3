test "only the forms that are listed count as a word" {
  var lexicon = Lexicon()
  lexicon.list("ÅRET", "ÅR")
  lexicon.list("ÅREN", "ÅR")
  lexicon.list("ÅRET", "ÅR")
  expect ["ÅR", "ÅRET", "ÅREN", "ÅRA", "ARET"].map(form => lexicon.word_of(form))
    == ["ÅR", "ÅR", "ÅR", "ÅRA", "ARET"]
  expect lexicon.forms_of("ÅR") == ["ÅR", "ÅRET", "ÅREN"]
  expect lexicon.forms_of("ÅRA") == ["ÅRA"]
}

test "a form belongs to one word, and has no forms of its own" {
  var lexicon = Lexicon()
  lexicon.list("ÅREN", "ÅR")
  expect lexicon.list("ÅREN", "ÅRE") fails AlreadyListed { form: "ÅREN", word: "ÅR" }
  expect lexicon.list("ÅRENS", "ÅREN") fails AlreadyListed { form: "ÅREN", word: "ÅR" }
  expect lexicon.list("ÅR", "TID") fails AlreadyListed { form: "ÅR", word: "ÅR" }
}
