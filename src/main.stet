import cli
import io
import system
import unicode
import ./answers
import ./finding { Finding }
import ./number { Number }
import ./policy { Policy }
import ./report
import ./requests { RequestList }
import ./sheet
import ./spelling
import ./transcripts { Transcript }
import ./unused_rules { UnusedRule }

type SchoolName = Text where not unicode.trim(it).is_empty(), "can't be blank"

// Turns rounded marks into a guaranteed range for each average, and sorts the files into eligible,
// ineligible and unresolved.
data Options {
  policy: cli.File,       // JSON with the scales, repeat rules and cutoffs
  transcripts: cli.File,  // CSV with a row for each attempt at a course
  marks: List<cli.File>,  // CSV with more precise marks
  csv: Bool,              // print CSV in place of tables
  requests: Bool,         // print CSV for schools to fill in, in place of the report
  school: SchoolName?,    // keep only this school's requests
} where requests or school is none, "--school needs --requests"

Options is cli.Cli {
  policy as "POLICY",
  transcripts as "TRANSCRIPTS",
  marks as "--marks FILE",
  school as "--school NAME"
}

// Mistakes in what staff supplied, each with its file's name.
data BadInput { messages: List<Text> }

// `stuck_files` has the ids of the unresolved files that no school can be asked about.
data Outcome { report: Text, unused_rules: List<UnusedRule>, stuck_files: List<Text> = [] }

fn judge(options: Options) -> Outcome {
  // Nobody is judged until every sheet has been accepted, or in ticks that the tables don't use.
  claim before finding.assess(_, ticks) {
    sheet.each_row never failed
      and answers.refine.calls.size == options.marks.size
      and last policy.parse returned rules
      and ticks == rules.ticks
  }

  claim before finding.assess(files, _) { transcripts.have_every_attempt(files) }
  claim before report.as_text(findings, cutoffs) { are_as_found(findings, cutoffs) }
  claim before report.as_csv(findings, cutoffs) { are_as_found(findings, cutoffs) }
  claim before requests.gather(_, findings, cutoffs) { are_as_found(findings, cutoffs) }
  claim if succeeds {
    last unused_rules.find returned names and result.unused_rules == names
  }

  claim if succeeds and options.requests {
    last requests.gather returned list and result.stuck_files == list.stuck_files
  }

  rules = policy.parse(io.read(options.policy.path())) catch policy.Invalid(invalid) {
    fail BadInput { messages: ["{options.policy.text()}: {invalid.message}"] }
  }

  files = read_sheets(options, rules)
  findings = finding.assess(files, rules.ticks) catch refused {
    fail bad_rows(options.transcripts, refused)
  }

  unused = unused_rules.find(files, rules)
  if options.requests {
    RequestList { rows, stuck_files } = request_list(options, files, findings, rules.cutoffs)
    return Outcome { report: requests.as_csv(rows), unused_rules: unused, stuck_files }
  }

  Outcome {
    report: if options.csv {
      report.as_csv(findings, rules.cutoffs)
    } else {
      report.as_text(findings, rules.cutoffs)
    },
    unused_rules: unused,
  }
}

fn request_list(
  options: Options,
  files: Map<Text, Transcript>,
  findings: [Finding],
  cutoffs: Map<Text, Number>,
) -> RequestList {
  var list = requests.gather(files, findings, cutoffs)
  if options.school is some(name) {
    key = spelling.name_key(name)
    if not requests.has_school(files, key) {
      fail BadInput { messages: ["{options.transcripts.text()}: no row has the school \"{name}\""] }
    }

    requests.keep_school(edit list.rows, key)
  }

  list
}

spec fn are_as_found(findings: [Finding], cutoffs: Map<Text, Number>) -> Bool {
  (last finding.assess returned found and findings == found)
    and last policy.parse returned rules
    and identical(cutoffs, rules.cutoffs)
}

fn read_sheets(options: Options, rules: Policy) -> Map<Text, Transcript> {
  claim if succeeds {
    sheet.each_row never failed
      and answers.refine.calls.size == options.marks.size
      and transcripts.have_every_attempt(result)
  }

  var files = read_sheet(options.transcripts, text => transcripts.parse(text, rules))
  for at, file in options.marks {
    invariant answers.refine.calls.size == at and sheet.each_row never failed
    invariant transcripts.have_every_attempt(files)

    read_sheet(file, text => answers.refine(edit files, text))
  }

  files
}

fn read_sheet<T: Owned>(file: cli.File, parse: fn(Str) -> T fails sheet.Refused) -> T {
  text = io.read(file.path()).into_text()
    else fail BadInput { messages: ["{file.text()}: must be saved as UTF-8"] }
  parse(text) catch sheet.Refused(refused) { fail bad_rows(file, refused) }
}

fn bad_rows(file: cli.File, refused: sheet.Refused) -> BadInput {
  BadInput {
    messages: refused.problems.map(problem => "{file.text()}:{problem.line}: {problem.message}"),
  }
}

// A policy may cover courses that nobody took, so this isn't a mistake in the input.
fn warn_of_unused_rule(policy_file: cli.File, unused: UnusedRule) {
  lacking = if unused.is_taken { " with a graded mark" } else { "" }
  warning = "no file has the course \"{unused.name}\"{lacking}, so its repeat rule wasn't used"
  say("{policy_file.text()}: warning: {warning}")
}

fn warn_of_stuck_file(transcripts_file: cli.File, id: Str) {
  warning = "the file {id} is unresolved with nothing left to ask, so decide it by hand"
  say("{transcripts_file.text()}: warning: {warning}")
}

fn say(message: Str) { Log.line("cutoff-bounds: {system.unquoted_line(message)}") }

fn main() -> u8 {
  // The warnings come first, so that a report that's only read in part still has them.
  claim before io.write_stdout(text) {
    last judge returned outcome
      and text == outcome.report
      and every unused in outcome.unused_rules { warn_of_unused_rule(_, unused) returned _ }
      and every id in outcome.stuck_files { warn_of_stuck_file(_, id) returned _ }
  }

  options = cli.read<Options>("cutoff-bounds") catch e { return cli.report(e) }
  outcome = judge(options) catch failure {
    match failure {
      BadInput(bad) => {
        for message in bad.messages { say(message) }
        return 1
      }
      io.Error(e) => return io.report(2, "cutoff-bounds: {e}")
    }
  }

  for unused in outcome.unused_rules { warn_of_unused_rule(options.policy, unused) }
  for id in outcome.stuck_files { warn_of_stuck_file(options.transcripts, id) }
  io.write_stdout(outcome.report) catch e {
    return io.report(3, "cutoff-bounds: output was lost: {e}")
  }

  0
}
