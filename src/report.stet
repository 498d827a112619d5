// Writes the findings, as tables to read or as CSV for a spreadsheet.
part proofs/report

import big { Integer }
import csv
import printf
import unicode
import ./average { Verdict }
import ./finding { Finding, Question }
import ./number { Number }
import ./protection
import ./range { End }

// The verdict on the finding at some position.
data Ruling { verdict: Verdict, at: Size }

// One table for each scholarship, with the files sorted by their verdicts.
pub fn as_text(findings: [Finding], cutoffs: Map<Text, Number>) -> Text {
  claim before section(listed, scholarship, cutoff) {
    listed == findings and cutoffs.get(scholarship) == cutoff
  }

  cutoffs.map((scholarship, cutoff) => section(findings, scholarship, cutoff)).join("\n")
}

fn section(findings: [Finding], scholarship: Str, cutoff: Number) -> Text {
  // Below the header, each file has a row, and each row is all about one file.
  claim any unicode.format_table(rows, _) returned table {
    result.ends_with(table)
      and rows.size == 1 + findings.size
      and (every found in findings {
        any row in rows[1..] { is_table_row(row, found, cutoff) }
      })
      and every row in rows[1..] {
        any found in findings { is_table_row(row, found, cutoff) }
      }
  }

  rulings = rule_on(findings, cutoff)
  var rows: List<List<Text>> = [["verdict", "file", "lowest", "highest", "narrows by", "ask about"]]
  rows.append(rulings.map(ruling => table_row(ruling.verdict, findings[ruling.at])))
  prove every place, ruling in rulings {
    is_table_row(rows[1..][place], findings[ruling.at], cutoff)
  }

  counts = Verdict.all.map(
    verdict => "{rulings.count(ruling => ruling.verdict == verdict)} {verdict.name}"
  )
  name = printf.replace_control_chars(scholarship)
  heading = "{name}, cutoff {number.show(number.units(cutoff))}: {counts.join(", ")}\n"
  heading + unicode.format_table(rows, [:left, :left, :right, :right, :right])
}

const csv_header: List<Text> = [
  "scholarship", "verdict", "file", "lowest", "lowest_included", "highest", "highest_included",
  "narrows_by", "ask_about", "attempts",
]

// The same rows in the same order, with plain numbers.
pub fn as_csv(findings: [Finding], cutoffs: Map<Text, Number>) -> Text {
  claim before csv.Writer.write_row(_, row) {
    row == csv_header or any scholarship, cutoff in cutoffs {
      any found in findings { is_csv_row(row, scholarship, found, cutoff) }
    }
  }

  claim if succeeds {
    csv.Writer.write_row.calls.size == 1 + cutoffs.size * findings.size
  }

  var out = protection.writer()
  out.write_row(csv_header)
  for scholarship, cutoff in cutoffs {
    invariant csv.Writer.write_row.calls.size == 1 + (cutoffs.size - _rest.size()) * findings.size

    spec written = csv.Writer.write_row.calls.size
    for at, row in csv_rows(findings, scholarship, cutoff) {
      invariant csv.Writer.write_row.calls.size == written + at

      out.write_row(row)
    }
  }

  out.take_text()
}

fn csv_rows(findings: [Finding], scholarship: Str, cutoff: Number) -> List<List<Text>> {
  claim result.size == findings.size
  claim every found in findings {
    any row in result { is_csv_row(row, scholarship, found, cutoff) }
  }

  claim every row in result {
    any found in findings { is_csv_row(row, scholarship, found, cutoff) }
  }

  rule_on(findings, cutoff).map(ruling => csv_row(scholarship, ruling.verdict, findings[ruling.at]))
}

fn csv_row(scholarship: Str, verdict: Verdict, found: Finding) -> List<Text> {
  claim has_csv_cells(result, scholarship, verdict, found)

  var row: List<Text> = [scholarship, verdict.name, found.file]
  for end in [found.printed.low, found.printed.high] {
    row += [decimal(end.at), if end.is_open { "no" } else { "yes" }]
  }

  question = found.question else return row + ["", "", ""]
  row + [decimal(question.narrows_by), question.course, attempt_list(question)]
}

// Each finding once, sorted by verdict, and otherwise in the order that they came.
fn rule_on(findings: [Finding], cutoff: Number) -> List<Ruling> {
  claim result.size == findings.size
  claim every at in 0..findings.size {
    any ruling in result { ruling.at == at }
  }

  claim every ruling in result {
    ruling.at < findings.size and findings[ruling.at].average.calls_for(ruling.verdict, cutoff)
  }

  var rulings = List.filled_by(findings.size, at => Ruling {
    verdict: findings[at].average.verdict(cutoff),
    at,
  })

  rulings.sort_by_int(ruling => Int(ruling.verdict))
  rulings
}

fn table_row(verdict: Verdict, found: Finding) -> List<Text> {
  claim has_table_cells(result, verdict, found)

  var row: List<Text> = [
    verdict.name,
    found.file,
    bound(found.printed.low, ">"),
    bound(found.printed.high, "<"),
  ]
  if found.question is some(question) { row += [decimal(question.narrows_by), subject(question)] }
  row
}

fn bound(end: End, sign_if_open: Str) -> Text {
  claim is_bound(result, end, sign_if_open)

  if end.is_open { "{sign_if_open}{decimal(end.at)}" } else { decimal(end.at) }
}

fn subject(question: Question) -> Text {
  claim is_subject(result, question)

  if question.attempts.is_empty() { return question.course }
  noun = if question.attempts.size == 1 { "attempt" } else { "attempts" }
  "{question.course} ({noun} {attempt_list(question)})"
}

fn attempt_list(question: Question) -> Text {
  claim result == listed(question.attempts)

  question.attempts.map(order => "{order}").join(" and ")
}

fn decimal(count: Integer) -> Text {
  claim is_decimal(result, count)

  number.with_places(count, finding.printed_places)
}
