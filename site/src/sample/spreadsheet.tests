test "the made-up archive reads back as it was written" {
  made = magazine.archive()
  expect sheet.parse(grid_of(made).write()) == made
}

test "the meaning of a word that has no listed forms is written too" {
  opened = sheet.parse("issue,setter,puzzle,answer,meaning\n1,Siv,Mini,Emån,a small river")
  expect sheet.parse(grid_of(opened).write()).lexicon.meaning_of("EMÅN") == "a small river"
}

test "the made-up archive's cells are those of its own download" {
  expect sheet.read_contents(contents().grid.download()) == contents()
}
