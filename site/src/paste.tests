test "a line is an answer, a clue and a picture, and blank lines are skipped" {
  expect read_lines(" året ; Tolv månader\r\n\n \u{a0}\nALG;;Alg;;\nOS") == [
    Texts { answer: "året", clue: "Tolv månader" },
    Texts { answer: "ALG", picture: "Alg" },
    Texts { answer: "OS" },
  ]
}

test "one tab anywhere makes semicolons plain text on every line" {
  expect read_lines("EKA\tBåt; liten\n\t\t\nOS;\"Lukt")
    == [Texts { answer: "EKA", clue: "Båt; liten" }, Texts { answer: "OS;\"Lukt" }]
}

test "the first bad line refuses the paste, and blank lines count in its number" {
  expect read_lines("EKA;Båt\n\n;Utan svar\n;") fails BadLine.no_answer(3)
  expect read_lines("\tBåt") fails BadLine.no_answer(1)
  expect read_lines("EKA\n?;Båt") fails BadLine.no_answer(2)
  expect read_lines("EKA;Båt;Eka;4") fails BadLine.too_long(1)
  expect read_lines("OS\nEKA\t\t\t\t4") fails BadLine.too_long(2)
}
