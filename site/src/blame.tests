import ./helpers { archive_of, find, used }
import ./rest { HouseRules }
import ./history

test "a habit takes two thirds of the repeats" {
  expect decide([]) == :nobody
  expect decide(["Siv"]) == :one_off("Siv")
  expect decide(["Siv", "Siv"]) == :one_setter("Siv")
  expect decide(["Olle", "Siv"]) == :team
  expect decide(["Olle", "Siv", "Siv"]) == :one_setter("Siv")
  expect decide(["Olle", "Siv", "Siv", "Siv", "Maja"]) == :team
}

test "the first use, a rested one and a draft are nobody's fault" {
  archive = archive_of([
    used("OS", 1, "Maja"), used("OS", 2, "Olle"), used("OS", 20, "Siv"), used("OS", 21, "Siv"),
  ])
  expect blame(find(history.measure(archive, :answer, HouseRules {}), "OS")) == :one_off("Olle")
}
