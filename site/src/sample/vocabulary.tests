import ../spelling { spell }

test "every word is spelled as in a grid, is listed once and has clues to choose from" {
  listed = words()
  expect lexicon_of(listed).words.size == listed.sum(word => word.forms.size)
  for word in listed {
    expect word.forms.all(form => spell(form) == form)
    expect word.clues.size >= 2
  }
}
