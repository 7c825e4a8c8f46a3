import ../archive { Kind }
import ../blame { blame }
import ../filter { Filter }
import ../helpers { find }
import ../history
import ../rest { HouseRules }

test "the magazine has four years of issues, three drafts and one issue that's still empty" {
  made = archive()
  expect (made.first_issue, made.last_published) == (101, 148)
  expect made.coming_issues() == [149, 150, 151, 152]
  expect made.entries.last()?.issue == 151
}

test "the little river is the team's fault, and the grouse is Bengt's" {
  answers = history.measure(archive(), :answer, HouseRules {})
  expect Filter {}.timeline(answers)[0].history.subject == "EMÅN"
  expect blame(find(answers, "EMÅN")) == :team
  expect blame(find(answers, "ORRE")) == :one_setter("Bengt")
  expect favorites.all(word => answers.any(it => it.subject == word))
}

test "it has 154 answer repeats, 120 clue repeats and 16 picture repeats" {
  made = archive()
  counts = Kind.all.map(kind => {
    history.measure(made, kind, HouseRules {}).sum(it => it.uses.count(use => use.is_repeat()))
  })

  expect counts == [154, 120, 16]
}
