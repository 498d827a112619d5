// Writes the findings, as tables to read or as CSV for a spreadsheet.
import big { Integer }
import csv
import printf
import unicode
import ./average { Verdict }
import ./finding { Finding, Question }
import ./number { Number }
import ./range { End }

// One table for each scholarship, with the files sorted by their verdicts.
pub fn as_text(findings: [Finding], cutoffs: Map<Text, Number>) -> Text {
  cutoffs.map((scholarship, cutoff) => section(findings, scholarship, cutoff)).join("\n")
}

fn section(findings: [Finding], scholarship: Str, cutoff: Number) -> Text {
  var rows: List<List<Text>> = [["verdict", "file", "lowest", "highest", "narrows by", "ask about"]]
  var counts = List<Text>()
  each_by_verdict(findings, cutoff, (verdict, group) => {
    counts.push("{group.size} {verdict.name}")
    for at in group { rows.push(table_row(verdict, findings[at])) }
  })

  name = printf.replace_control_chars(scholarship)
  heading = "{name}, cutoff {number.show(number.units(cutoff))}: {counts.join(", ")}\n"
  heading + unicode.format_table(rows, [:left, :left, :right, :right, :right])
}

const csv_header: List<Text> = [
  "scholarship", "verdict", "file", "lowest", "lowest_included", "highest", "highest_included",
  "narrows_by", "ask_about", "attempts",
]

// The same rows in the same order, with plain numbers.
pub fn as_csv(findings: [Finding], cutoffs: Map<Text, Number>) -> Text {
  var out = csv.Writer.for_people(',', line_ending: :lf)
  out.write_row(csv_header)
  for scholarship, cutoff in cutoffs {
    each_by_verdict(findings, cutoff, (verdict, group) => {
      for at in group { out.write_row(csv_row(scholarship, verdict, findings[at])) }
    })
  }

  out.take_text()
}

fn csv_row(scholarship: Str, verdict: Verdict, found: Finding) -> List<Text> {
  var row: List<Text> = [scholarship, verdict.name, found.file]
  for end in [found.printed.low, found.printed.high] {
    row += [decimal(end.at), if end.is_open { "no" } else { "yes" }]
  }

  question = found.question else return row + ["", "", ""]
  row + [decimal(question.narrows_by), question.course, attempt_list(question)]
}

// Calls `handle` with each verdict and the positions of the findings that have it.
fn each_by_verdict(findings: [Finding], cutoff: Number, handle: fn(Verdict, [Size])) {
  var groups = List.filled(Verdict.all.size, List<Size>())
  for at, found in findings { groups[Int(found.average.verdict(cutoff))].push(at) }
  for verdict in Verdict.all { handle(verdict, groups[Int(verdict)]) }
}

fn table_row(verdict: Verdict, found: Finding) -> List<Text> {
  var row: List<Text> = [
    verdict.name,
    found.file,
    bound(found.printed.low, ">"),
    bound(found.printed.high, "<"),
  ]
  if found.question is some(question) { row += [decimal(question.narrows_by), subject(question)] }
  row
}

fn bound(end: End, sign_if_open: Str) -> Text {
  if end.is_open { "{sign_if_open}{decimal(end.at)}" } else { decimal(end.at) }
}

fn subject(question: Question) -> Text {
  if question.attempts.is_empty() { return question.course }
  noun = if question.attempts.size == 1 { "attempt" } else { "attempts" }
  "{question.course} ({noun} {attempt_list(question)})"
}

fn attempt_list(question: Question) -> Text {
  question.attempts.map(order => "{order}").join(" and ")
}

fn decimal(count: Integer) -> Text { number.with_places(count, finding.printed_places) }
