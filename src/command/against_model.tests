// The whole command against the slow model, on drawn policies, transcripts and answers.
import server/scenarios { CommandResult, run_command, write_file }
import /src/main { list_header, refusal, stuck_file, ungraded_rule, unused_rule, with_tool }
import /src/model

const with_all_sheets = "p t --marks m --marks u --marks n"

fn with_case(case: model.Case, scene: fn()) {
  with_tool(case.policy_json(), case.transcripts_csv(), () => {
    write_file("m", case.marks_csv())
    write_file("n", case.second_marks_csv())
    write_file("u", case.no_numbers_csv())
    scene()
  })
}

fn rule_warnings(case: model.Case) -> List<Text> {
  case.unused_rules().map(((name, is_taken)) => {
    if is_taken { ungraded_rule(name) } else { unused_rule(name) }
  })
}

test "verdicts, ranges and questions match a model that tries every mark" (drawn: model.Case)
    with scenarios {
  corrections = drawn.expected_corrections()
  refusals = if corrections.is_empty() { drawn.expected_refusals() } else { corrections }
  if not refusals.is_empty() {
    with_case(drawn, () => {
      expect run_command(with_all_sheets) == CommandResult { exit_code: 1, stderr: refusals }
    })
  }

  case = drawn.without_refused_files()
  with_case(case, () => {
    printed = run_command("{with_all_sheets} --csv")
    warnings = rule_warnings(case).join("")
    expect printed.stderr == warnings and printed.exit_code == 0
    rows = case.expected_rows()
    expect printed.stdout.lines()[1..].map(row => Text(row)) == rows
    tables = run_command(with_all_sheets)
    expect tables.stderr == warnings and tables.exit_code == 0
    expect tables.stdout.lines().map(line => line.words().list().join(" ")) == model.as_tables(rows)
  })
}

test "the request list and its warnings match the model" (drawn: model.Case, only: model.School?)
    with scenarios {
  case = drawn.without_refused_files()
  option = only.map(school => " --school {school.name}") else ""
  warnings = rule_warnings(case) + case.stuck_files().map(id => stuck_file(id))
  with_case(case, () => {
    printed = run_command("{with_all_sheets} --requests{option}")
    if only is some(school) and not case.schools().has(school) {
      expect printed == refusal("t: no row has the school \"{school.name}\"")
    } else {
      expect printed == CommandResult {
        stdout: list_header + case.expected_requests(only),
        stderr: warnings.join(""),
      }
    }
  })
}

test "one round of exact answers settles every file that isn't warned of" (drawn: model.Case)
    with scenarios {
  case = drawn.without_refused_files()
  with_case(case, () => {
    write_file("a", case.filled_in(run_command("{with_all_sheets} --requests").stdout))
    next = run_command("{with_all_sheets} --marks a --requests")
    expect next.stdout == list_header and next.exit_code == 0
    for row in run_command("{with_all_sheets} --marks a --csv").stdout.lines() {
      [_, "unresolved", id, ..] = row.split(',').list() else continue
      expect next.stderr.contains(stuck_file(id)) and case.incomplete_files().has(id)
    }
  })
}

test "answers with no number change nothing in the report" (drawn: model.Case) with scenarios {
  with_case(drawn.without_refused_files(), () => {
    list = run_command("p t --requests")
    write_file("a", list.stdout)
    expect run_command("p t --marks a --requests") == list
    expect run_command("p t --marks a --marks u --csv") == run_command("p t --csv")
  })
}
