// Writes the findings for people to read.
import big { Integer }
import printf
import unicode
import ./average { Verdict }
import ./finding { Finding, Question }
import ./number { Number }
import ./range { End }

// One table for each scholarship, with the files sorted by their verdicts.
pub fn as_text(findings: [Finding], cutoffs: Map<Text, Number>) -> Text {
  cutoffs.map((scholarship, cutoff) => section(findings, scholarship, cutoff)).join("\n")
}

fn section(findings: [Finding], scholarship: Str, cutoff: Number) -> Text {
  var rows: List<List<Text>> = [["verdict", "file", "lowest", "highest", "narrows by", "ask about"]]
  var counts = List<Text>()
  each_by_verdict(findings, cutoff, (verdict, group) => {
    counts.push("{group.size} {verdict.name}")
    for at in group { rows.push(table_row(verdict, findings[at])) }
  })

  name = printf.replace_control_chars(scholarship)
  heading = "{name}, cutoff {number.show(number.units(cutoff))}: {counts.join(", ")}\n"
  heading + unicode.format_table(rows, [:left, :left, :right, :right, :right])
}

// Calls `handle` with each verdict and the positions of the findings that have it.
fn each_by_verdict(findings: [Finding], cutoff: Number, handle: fn(Verdict, [Size])) {
  var groups = List.filled(Verdict.all.size, List<Size>())
  for at, found in findings { groups[Int(found.average.verdict(cutoff))].push(at) }
  for verdict in Verdict.all { handle(verdict, groups[Int(verdict)]) }
}

fn table_row(verdict: Verdict, found: Finding) -> List<Text> {
  var row: List<Text> = [
    verdict.name,
    found.file,
    bound(found.printed.low, ">"),
    bound(found.printed.high, "<"),
  ]
  if found.question is some(question) { row += [decimal(question.narrows_by), subject(question)] }
  row
}

fn bound(end: End, sign_if_open: Str) -> Text {
  if end.is_open { "{sign_if_open}{decimal(end.at)}" } else { decimal(end.at) }
}

fn subject(question: Question) -> Text {
  if question.attempts.is_empty() { return question.course }
  noun = if question.attempts.size == 1 { "attempt" } else { "attempts" }
  "{question.course} ({noun} {question.attempts.map(order => "{order}").join(", ")})"
}

fn decimal(count: Integer) -> Text { number.with_places(count, finding.printed_places) }
