import ./helpers { range_of }

fn row(marks: Str, points_at_low: Number, points_at_high: Number) -> Row {
  Row { marks: range_of(marks), points_at_low, points_at_high }
}

fn table_of(take rows: List<Row>) -> Table { Table(rows, ticks_per_unit(rows)) }

test "a jump counts only if the range reaches it" {
  table = table_of([row("[90, 100]", 4, 4), row("[0, 90)", 3, 3)])
  expect table.convert(range_of("[89, 90)")) == range_of("[3, 3]")
  expect table.convert(range_of("[89, 90]")) == range_of("[3, 4]")
}

test "the best points may lie between the ends" {
  table = table_of([row("[0, 5)", 1, 1), row("[5, 5]", 9, 9), row("(5, 10]", 2, 2)])
  expect table.convert(range_of("[4, 6]")) == range_of("[1, 9]")
}

test "on a scale where low marks are best, the range turns around" {
  expect table_of([row("[1, 4]", 4, 1)]).convert(range_of("[2, 2.5)")) == range_of("(2.5, 3]")
}

test "marks past the end of the scale are left out" {
  table = table_of([row("[0, 100]", 0, 100)])
  expect table.convert(range_of("[99.5, 100.5]")) == range_of("[99.5, 100]")
  expect table.convert(range_of("(100, 101]")) is none
}

test "thirds and sevenths are exact" {
  rows: List<Row> = [row("[0, 3)", 0, 1), row("[3, 10]", 1, 2)]
  expect ticks_per_unit(rows) == Integer.from_int(21)
  expect table_of(rows).convert(range_of("[1, 4]")) == range_of("[7, 24]")
}

test "every mark has to have one value" {
  expect table_of([row("[0, 89]", 3, 3), row("[90, 100]", 4, 4)]) fails :gap_after(_)
  expect table_of([row("[0, 90)", 3, 3), row("(90, 100]", 4, 4)]) fails :gap_after(_)
  expect table_of([row("[0, 90]", 3, 3), row("[90, 100]", 4, 4)]) fails :overlap_at(_)
  expect table_of([row("[0, 100]", 3, 3), row("[50, 60]", 4, 4)]) fails :overlap_at(_)
  expect table_of([row("[5, 5]", 3, 4)]) fails :two_values_at(_)
}

// The ends are 0 to 2, so the whole and half marks stand for all the others.
fn small_ranges() -> List<Range> {
  var texts: List<Text> = ["[0, 0]", "[1, 1]", "[2, 2]"]
  for ends in ["0, 1", "1, 2", "0, 2"] { texts += ["[{ends}]", "[{ends})", "({ends}]", "({ends})"] }

  texts.map(text => range_of(text))
}

test "any three small rows are accepted just if they leave no gap and don't overlap" {
  marks = ["0", "0.5", "1", "1.5", "2"].map(mark => range_of("[{mark}, {mark}]"))
  ranges = small_ranges()
  for first in ranges {
    for second in ranges {
      for third in ranges {
        rows = [first, second, third].map(held => Row {
          marks: held,
          points_at_low: 1,
          points_at_high: 1,
        })

        counts = marks.map(mark => "{rows.count(row => row.marks.overlap(mark) is not none)}")
        is_sound = counts.join("").trim_chars("0").bytes.all(count => count == '1')
        is_accepted = {
          _ = table_of(rows)
          true
        } catch _ {
          false
        }

        expect is_accepted == is_sound
      }
    }
  }
}
