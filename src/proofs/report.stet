// What staff read in a row, cell by cell. `Finding.describes` and `average.verdict_is_true` tie
// that to the file's true marks.
part of report

spec fn is_table_row(row: [Text], found: Finding, cutoff: Number) -> Bool {
  any verdict: Verdict {
    found.average.calls_for(verdict, cutoff) and has_table_cells(row, verdict, found)
  }
}

spec fn is_csv_row(row: [Text], scholarship: Str, found: Finding, cutoff: Number) -> Bool {
  any verdict: Verdict {
    found.average.calls_for(verdict, cutoff) and has_csv_cells(row, scholarship, verdict, found)
  }
}

spec fn has_table_cells(row: [Text], verdict: Verdict, found: Finding) -> Bool {
  row.size >= 4
    and row[0] == verdict.name
    and row[1] == found.file
    and is_bound(row[2], found.printed.low, ">")
    and is_bound(row[3], found.printed.high, "<")
    and match found.question {
      some(question) =>
        row.size == 6 and is_decimal(row[4], question.narrows_by) and is_subject(row[5], question)
      none => row.size == 4
    }
}

spec fn has_csv_cells(row: [Text], scholarship: Str, verdict: Verdict, found: Finding) -> Bool {
  row.size == 10
    and row[0] == scholarship
    and row[1] == verdict.name
    and row[2] == found.file
    and is_decimal(row[3], found.printed.low.at)
    and row[4] == (if found.printed.low.is_open { "no" } else { "yes" })
    and is_decimal(row[5], found.printed.high.at)
    and row[6] == (if found.printed.high.is_open { "no" } else { "yes" })
    and match found.question {
      some(question) => is_decimal(row[7], question.narrows_by)
        and row[8] == question.course
        and row[9] == listed(question.attempts)
      none => row[7] == "" and row[8] == "" and row[9] == ""
    }
}

spec fn is_bound(cell: [u8], end: End, sign_if_open: [u8]) -> Bool {
  if not end.is_open { return is_decimal(cell, end.at) }
  cell.starts_with(sign_if_open) and is_decimal(cell[sign_if_open.size..], end.at)
}

spec fn is_decimal(cell: [u8], ten_thousandths: Integer) -> Bool {
  number.spells(cell, ten_thousandths.value(), 4)
}

spec fn is_subject(cell: [u8], question: Question) -> Bool {
  match question.attempts.size {
    0 => cell == question.course
    1 => cell == question.course + " (attempt " + listed(question.attempts) + ")"
    else => cell == question.course + " (attempts " + listed(question.attempts) + ")"
  }
}

spec fn listed(attempts: [Int]) -> [u8] {
  attempts.map(order => signed_decimal(order)).join(" and ")
}
