import ./helpers { Applicant }
import ./transcripts { header, in_words, lines_refused_in, problems_in }

type Subject = art | band
type Order = Int where 0 <= it <= 4

// `order` is none for a blank cell.
data NumberedRow { applicant: Applicant, subject: Subject, order: Order?, is_withdrawn: Bool }

fn NumberedRow.place(self) -> (Applicant, Subject) { (@applicant, @subject) }

fn NumberedRow.number(self) -> Int { @order else 1 }

fn NumberedRow.written(self) -> Text {
  cell = @order.map(order => "{order}") else ""
  mark = if @is_withdrawn { "W" } else { "70" }
  "{@applicant.name},{@subject.name},{cell},1,plain,{mark},\n"
}

test "just the courses that aren't numbered 1, 2, 3 are refused, once each" (
  drawn: List<NumberedRow>,
) {
  // An attempt that's listed twice is another mistake.
  rows = Map.of(drawn, row => ((row.place(), row.number()), row)).values()
  var misnumbered = Set<(Applicant, Subject)>()
  for row in rows {
    numbers = rows.filter(other => other.place() == row.place()).map(other => other.number())
    if numbers.sorted() != List.filled_by(numbers.size, at => at + 1) {
      misnumbered.add(row.place())
    }
  }

  var blamed = List<(Applicant, Subject)>()
  for problem in problems_in(header + rows.map(row => row.written()).join("")) {
    row = rows[problem.line - 2]
    expect problem.message.contains("file {row.applicant.name} ")
    expect problem.message.contains(" at {row.subject.name}")
    blamed.push(row.place())
  }

  expect blamed.size == misnumbered.size and Set.of(blamed) == misnumbered
}

test "a row that's refused for another reason isn't also reported as missing" {
  second = each(
    "A,Art,2,1,plain,7O,",
    "A,ART,2,1,moon,70,",
    "A,Art,2,2,plain,70,",
    "A,Art,two,1,plain,70,",
    "A,Art,,1,plain,70,",
    ",Art,2,1,plain,70,",
    "A,--,2,1,plain,70,",
    ",,?,1,plain,70,",
    "A\u{200b},Art,2,1,plain,70,",
    "Ａ,Art,2,1,plain,70,",
    "A,Art,2",
    "A,Law,1,1,plain,70,\"\nA,Art,2,1,plain,70,\"",
  )

  expect lines_refused_in("A,Art,1,1,plain,70,\nA,Art,3,1,plain,70,\n{second}\n") == [4]
  expect lines_refused_in("A,Art,2,1,plain,70,\nA,Art,,1,plain,7O,\n") == [3]
}

test "a refused row doesn't hide a missing attempt that it can't be" {
  other = each(
    "B,Art,2,1,plain,7O,",
    "A,Law,2,1,plain,7O,",
    "A,Art,4,1,plain,7O,",
    "A,Law,two,1,plain,70,",
    ",Art,1,1,plain,70,",
    ",Law,2,1,plain,70,",
    "B,,2,1,plain,70,",
  )

  expect lines_refused_in("A,Art,1,1,plain,70,\nA,Art,3,1,plain,70,\n{other}\n") == [3, 4]
  expect in_words(problems_in(header + "A,Art,1,1,plain,7O,\nA,Art,3,1,plain,70,\n"))[1]
    .starts_with("3: the file A has attempt 3 at Art, but no attempt 2;")
}

test "a row that repeats an ungraded one's number may be the missing attempt" {
  expect lines_refused_in("A,Art,1,,plain,W,\nA,Art,3,1,plain,70,\nA,Art,,1,plain,70,\n") == [4]
}

test "the highest number that an attempt can have is refused at once" {
  last = "A,Art,{Int.max_value()},1,plain,70,\n"
  expect lines_refused_in(last) == [2]
  expect lines_refused_in(last + "A,Art,one,1,plain,70,\n") == [3]
}
