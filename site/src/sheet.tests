import ./sample/magazine

const header = "issue,setter,puzzle,answer,draft,form_of\n"

fn refusal(text: Str) -> Text {
  _ = parse(text) catch problem { return problem.reason }
  "It was read."
}

test "the made-up archive reads back as it was written" {
  made = magazine.archive()
  expect parse(write(made)) == made
}

test "the meaning of a word that has no listed forms is written too" {
  opened = parse("issue,setter,puzzle,answer,meaning\n1,Siv,Mini,Emån,a small river")
  expect parse(write(opened)).lexicon.meaning_of("EMÅN") == "a small river"
}

test "a Swedish spreadsheet is read, with its semicolons and loose typing" {
  opened = parse(
    "Answer; Issue ;Setter;Puzzle;Draft;Form_of;Meaning\r\n"
      + "året;8; Åsa ;Mini;nej;år;year\r\n;;;;;;\r\nÅR;9;åsa;MINI;Ja;;\r\nÅR;7;Asa;Mini;;;\r\n"
  )
  expect opened.entries.map(it => (it.issue, it.setter, it.puzzle, it.is_draft))
    == [(7, "Asa", "Mini", false), (8, "Åsa", "Mini", false), (9, "Åsa", "Mini", true)]
  expect opened.lexicon.forms_of("ÅR") == ["ÅR", "ÅRET"]
  expect opened.lexicon.meaning_of("ÅR") == "year"
}

test "a bad row is refused, with its number" {
  expect refusal("{header}1,Siv,Mini,OS,,\n3/26,Siv,Mini,OS,,")
    == "Row 3: its issue has to be a running number, such as 148."
  expect refusal("{header},Siv,Mini,OS,,")
    == "Row 2: its issue has to be a running number, such as 148."
  expect refusal("{header}1,,Mini,OS,,") == "Row 2: it has no setter."
  expect refusal("{header}1,Siv,Mini,?,,") == "Row 2: it has no answer."
  expect refusal("{header}1,Siv,Mini,OS,maybe,") == "Row 2: its draft has to be yes, no or blank."
  expect refusal("{header},,,ÅREN,,ÅR\n,,,ÅREN,,ÅRE") == "Row 3: ÅREN is already listed under ÅR."
}

test "a file that isn't an archive is refused" {
  expect refusal("") == "The first row has to name a column “issue”."
  expect refusal("issue,setter,answer\n") == "The first row has to name a column “puzzle”."
  expect refusal(header) == "It needs at least one row from a published issue."
  expect refusal("{header}1,Siv,Mini,\"OS").starts_with("That isn't a CSV file that can be read")
  expect refusal("{header}1,Siv,Mini,OS,yes,\n2,Siv,Mini,OS,,").starts_with("Issue 1 has a draft")
  expect refusal("{header}202501,Siv,Mini,OS,,\n203501,Siv,Mini,OS,,").starts_with("It spans more")
}

test "no text makes it panic" (text: Text) {
  expect not refusal(text).is_empty() and not refusal("{header}{text}").is_empty()
}
