import csv
import ./answers
import ./helpers { policy_text }
import ./typing { as_cell }

// What CSV or a spreadsheet treats specially, and a letter and a digit to go between them.
const signs: List<Char> = "=@+-＝'\u{2019}«\",; \t\n\ra1".char_list()

type Signs = List<u8> where it.size <= 4

data OddName { before: Signs, is_number: Bool, after: Signs }

fn OddName.written(self) -> Text {
  [@before, @after]
    .map(drawn => drawn.map(sign => "{signs[sign % signs.size]}").join(""))
    .join(if @is_number { "7" } else { "x" })
}

fn list_for(files: Map<Text, Transcript>) -> RequestList {
  rules = policy.parse(policy_text)
  gather(files, finding.assess(files, rules.ticks), rules.cutoffs)
}

// One unresolved file, with this name for itself, its course and its school.
fn transcript_named(name: Str) -> Map<Text, Transcript> {
  cell = as_cell(name)
  transcripts.parse(
    "school,file,course,credits,scale,mark\n{cell},{cell},{cell},1,steps,90\n",
    policy.parse(policy_text),
  )
}

fn expect_taken_back(take files: Map<Text, Transcript>, keeps_protection: Bool) {
  rows = csv.rows(as_csv(list_for(files).rows), ',')
  var cells = rows[1].map(cell => if keeps_protection { cell } else { csv.unescape_formula(cell) })
  cells[5] = "unavailable"
  answer = cells.map(cell => as_cell(cell)).join(",")
  answers.refine(edit files, "{rows[0].join(",")}\n{answer}\n")
  expect list_for(files).stuck_files == files.keys()
}

test "any name that the transcripts accept comes back on the list, with or without its '" (
  name: OddName,
  keeps_protection: Bool,
) {
  files = transcript_named(name.written()) catch _ { return }
  expect_taken_back(files, keeps_protection)
}

test "a name with a line break and three commas comes back on the list" {
  expect_taken_back(transcript_named("East High,\n1 Main St, Salem, OR"), keeps_protection: true)
}
