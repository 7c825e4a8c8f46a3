// Adds up repeats for the summary and the charts.
import ./blame { blame }
import ./filter { Line }

// The repeats in a timeline, by who is behind each one's subject.
pub data Shares { one_setter: Int = 0, team: Int = 0, one_off: Int = 0 }

pub fn Shares.total(self) -> Int { @one_setter + @team + @one_off }

pub fn shares(lines: [Line]) -> Shares {
  claim result.total() == lines.sum(line => line.repeats)

  var found = Shares {}
  for line in lines {
    match blame(line.history) {
      :one_setter(_) => found.one_setter += line.repeats
      :team => found.team += line.repeats
      :one_off(_) | :nobody => found.one_off += line.repeats
    }
  }

  found
}
