test "a line is an answer, a clue and a picture, and blank lines are skipped" {
  expect read_lines(" året ; Tolv månader\r\n\n \u{a0}\nALG;;Alg;;\nOS") == [
    Texts { answer: "året", clue: "Tolv månader" },
    Texts { answer: "ALG", picture: "Alg" },
    Texts { answer: "OS" },
  ]
}

test "a tab with text after it makes semicolons plain text, which no answer may have" {
  expect read_lines("EKA\tBåt; liten\n\t\t\nOS\t\"Lukt")
    == [Texts { answer: "EKA", clue: "Båt; liten" }, Texts { answer: "OS", clue: "\"Lukt" }]
  expect read_lines("EKA\tBåt; liten\n\t\t\nOS;\"Lukt\nAL;") fails BadLine.semicolon_in_answer(3)
  expect read_lines("OS;Lukt\nEKA\tBåt") fails BadLine.semicolon_in_answer(1)
}

test "commas and list numbers are only text" {
  expect read_lines("EMÅN,Liten flod\n1. ÄLG")
    == [Texts { answer: "EMÅN,Liten flod" }, Texts { answer: "1. ÄLG" }]
}

test "the first bad line refuses the paste, and blank lines count in its number" {
  expect read_lines("EKA;Båt\n\n;Utan svar\n;") fails BadLine.no_answer(3)
  expect read_lines("\tBåt") fails BadLine.no_answer(1)
  expect read_lines("EKA\n?;Båt") fails BadLine.no_answer(2)
  expect read_lines("EKA;Båt;Eka;4") fails BadLine.too_long(1)
  expect read_lines("OS\nEKA\t\t\t\t4") fails BadLine.too_long(2)
}

const line_ends: List<Text> = ["", "\t", " \t\t ", "\t\u{a0}", "\t\r", "\n\t", "\n \t\n"]

type LineEnd = Int where 0 <= it < 7
data Line { has_clue: Bool, has_picture: Bool, is_tabbed: Bool, end: LineEnd }

fn Line.meant(self) -> Texts {
  Texts {
    answer: "EMÅN",
    clue: if @has_clue { "Flod, liten" } else { "" },
    picture: if @has_picture { "Älg" } else { "" },
  }
}

fn Line.typed(self) -> Text {
  cells: List<Text> = [@meant().answer, @meant().clue, @meant().picture]
  used = if @has_picture { 3 } else if @has_clue { 2 } else { 1 }
  cells[..used].join(if @is_tabbed { "\t" } else { ";" }) + line_ends[@end]
}

test "a paste is read as it was meant, and is refused only if it mixes separators" (
  lines: List<Line>,
) {
  split = lines.filter(it => it.has_clue or it.has_picture)
  is_mixed = split.any(it => it.is_tabbed) and split.any(it => not it.is_tabbed)
  read = read_lines(lines.map(it => it.typed()).join("\n")) catch _ {
    expect is_mixed
    return
  }

  expect not is_mixed and read == lines.map(it => it.meant())
}
