import ../helpers { archive_of, drawing, pictures, subjects, used }
import ./room { keep_out }

test "a draft is checked against the archive, the earlier drafts and itself" {
  drafted = pictures([
    drawing("ÄLG", 17), drawing("ÄLG", 22), drawing("RÄV", 16), drawing("RÄV", 22),
    drawing("ORM", 21), drawing("ORM", 22), drawing("KO", 22), drawing("KO", 22),
  ])
  expect warnings(drafted, 22, none).map(it => (it.history.subject, it.use.gap() else -1))
    == [("KO", 0), ("ORM", 1), ("ÄLG", 5)]
  expect warnings(drafted, 21, none).is_empty()
}

test "filler has its listed word's length, and one letter is short enough" {
  entries = ["Ö", "ÅRET", "Ä-L-G", "EMÅN", "ORRAR"].flat_map(it => [used(it, 20), used(it, 21)])
  answers = history.measure(archive_of(entries), :answer, HouseRules {})
  limits: List<FillerLength?> = [none, 2, 3, 4]
  expect limits.map(up_to => warnings(answers, 21, up_to).map(it => it.use.entry.answer)) == [
    ["EMÅN", "ORRAR", "ÅRET", "Ä-L-G", "Ö"],
    ["EMÅN", "ORRAR", "Ä-L-G"],
    ["EMÅN", "ORRAR"],
    ["ORRAR"],
  ]
}

test "a filler entry's picture still has to rest before a longer answer has it" {
  known = pictures([
    drawing("KO", 20), used("KOSSA", 21, picture: "KO"), drawing("BI", 20),
    drawing("ORM", 21), used("HUGGORM", 21, picture: "ORM"),
    used("SOLEN", 21, picture: "SOL"), drawing("SOL", 21),
  ])
  expect warnings(known, 21, 4).map(it => it.use.entry.answer) == ["HUGGORM", "KOSSA"]
  expect subjects(keep_out(known, 21, 4)) == ["BI"]
}
