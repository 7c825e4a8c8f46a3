// Where an issue goes along a chart, in percent of its width.
import ./archive { Archive }

pub data Axis { first: Int, last_published: Int, last: Int }

pub fn Axis.of(archive: Archive) -> Axis {
  Axis {
    first: archive.first_issue,
    last_published: archive.last_published,
    last: archive.last_issue(),
  }
}

fn Axis.columns(self) -> Int { @last - @first + 1 }

pub fn Axis.left(self, issue: Int) -> F64 { 100.0 * F64(issue - @first) / F64(@columns()) }

pub fn Axis.middle(self, issue: Int) -> F64 { (@left(issue) + @left(issue + 1)) / 2.0 }

// Returns the issues to label, which are round numbers and at most eleven.
pub fn Axis.ticks(self) -> List<Int> {
  step = [1, 2, 5, 10, 20, 50].first_where(it => @columns() <= 11 * it) else 100
  List.filled_by(@columns(), at => @first + at).filter(issue => issue % step == 0)
}

test "an issue is in the middle of its column" {
  axis = Axis { first: 11, last_published: 16, last: 20 }
  expect (axis.left(11), axis.middle(11), axis.middle(20), axis.left(21)) == (0.0, 5.0, 95.0, 100.0)
}

test "a long axis has fewer labels" {
  expect Axis { first: 1, last_published: 1, last: 5 }.ticks() == [1, 2, 3, 4, 5]
  expect Axis { first: 101, last_published: 140, last: 160 }.ticks()
    == [110, 120, 130, 140, 150, 160]
}
