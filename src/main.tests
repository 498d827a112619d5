// These tests run the real main on a simulated machine. This file has those of the command line and
// of bad input, and the helpers for the rest, which are in command/, by topic.
import json
import server/scenarios { CommandResult, run_command, start_command, write_file }
import ./helpers { policy_text }

pub const applicants = """
  file,course,attempt,credits,scale,mark,reported
  Near,Algebra,,3,plain,84,
  Jump,Art,,1,plain,85,
  Jump,Physics,,2,steps,90,
  Safe,Algebra,1,3,plain,60,
  Safe,Algebra,2,3,plain,85,
  Third,Band,1,1,plain,90,exact
  Third,Band,2,2,plain,80,exact

  """

pub const header = "file,course,attempt,credits,scale,mark,note\n"

pub const short_header = "file,course,attempt,credits,scale,mark\n"

pub const list_header = "school,file,course,attempt,known,mark,reported\n"

// The machine starts with the policy in the file p, and the transcripts in t.
pub fn with_tool(policy_file: [u8], transcripts_file: [u8], scene: fn()) {
  scenarios.run(main, autostart: false, files: [("p", policy_file), ("t", transcripts_file)], scene)
}

pub fn csv_report(rows: Str) -> Text {
  "scholarship,verdict,file,lowest,lowest_included,highest,highest_included,narrows_by,ask_about,"
    + "attempts\n{rows}"
}

pub fn unused_rule(name: Str) -> Text {
  "cutoff-bounds: p: warning: no file has the course \"{name}\", so its repeat rule wasn't used\n"
}

pub fn ungraded_rule(name: Str) -> Text {
  unused_rule(name).replace(", so", " with a graded mark, so")
}

pub fn stuck_file(id: Str) -> Text {
  "cutoff-bounds: t: warning: the file {id} is unresolved with nothing left to ask, "
    + "so decide it by hand\n"
}

pub fn refusal(message: Str) -> CommandResult {
  CommandResult { exit_code: 1, stderr: "cutoff-bounds: {message}\n" }
}

test "a bad policy, a missing file and a wrong command line are told apart" with scenarios {
  with_tool(policy_text, applicants, () => {
    expect run_command("p x")
      == CommandResult { exit_code: 2, stderr: "cutoff-bounds: \"x\": no such file or folder\n" }
    expect run_command("p").exit_code == 2
    expect run_command("--help").stdout.contains("POLICY TRANSCRIPTS")

    write_file("p", policy_text.replace("best", "worst"))
    expect run_command("p t") == refusal(`p: "repeats": must be all, first, latest or best`)
  })
}

test "a report that was lost doesn't count as a success" with scenarios {
  with_tool(policy_text, applicants, () => {
    tool = start_command("p t", has_piped_output: true)
    tool.close_output()
    expect tool.wait_for_exit(5s) == 3
  })
}

test "one bad row stops every verdict" with scenarios {
  with_tool(policy_text, applicants + "Safe,Art,,1,plain,7O,\n", () => {
    expect run_command("p t")
      == refusal(`t:9: the mark "7O" isn't a number of 0 or more, with at most 9 decimal places`)

    write_file("t", applicants + "Idle,Art,,0,plain,70,\n")
    expect run_command("p t")
      == refusal("t:9: the file Idle has no credits that count, so it has no average")
  })
}

test "a sheet in another encoding is a mistake in the input" with scenarios {
  with_tool(policy_text, concat([[u8(128)], applicants.bytes]), () => {
    expect run_command("p t") == refusal("t: must be saved as UTF-8")
  })
}

test "two stray quotes can't swallow a row" with scenarios {
  with_tool(policy_text, header + "A,Art,,1,plain,50,\"\nA,Math,,9,plain,95,\"\n", () => {
    expect run_command("p t") == refusal(
      "t:2: a quote runs over what may be another row; remove it, or the cell's line breaks"
    )

    write_file(
      "t",
      header
        + "A,Art,,1,plain,50,\"late, ill,\nand excused\"\nA,Math,,9,plain,95,\"a,b,c,d,e,f,g\"\n",
    )
    expect run_command("p t").stdout.contains("\neligible  A     90.5000  <91.5000")
  })
}

test "ditto marks can't take a row out of its transcript" with scenarios {
  rows = each(
    // A spreadsheet saves a cell that holds one quote as four.
    "A,Art,,1,plain,50,\n\"\"\"\",Math,,9,plain,95,\n",
    "A,Art,1,1,plain,50,\nA,\"\"\"\",2,1,plain,95,\n",
    // These were typed by hand, and one of them has no cell for the attempt.
    "A,Art,,1,plain,50,\"\nA,Math,9,plain,95,\"\n",
    "A,Art,,1,plain,50,\"\rA,Math,,9,plain,95,\"\n",
  )

  with_tool(policy_text, header + rows, () => {
    printed = run_command("p t")
    expect printed.stdout == "" and printed.exit_code == 1
  })
}

data NamedRules { repeats_by_course: Map<Text, Text> }

NamedRules is json.Json

// Damage may misspell "Band" in the policy, or cut the transcripts off above that course's rows.
fn warnings_for_damaged(is_policy: Bool, input: [u8]) -> Text {
  if not is_policy {
    return if input.contains("Band") { "" } else { unused_rule("Band") }
  }

  json.decode<NamedRules>(input).repeats_by_course
    .keys()
    .filter(name => name.lower_ascii() != "band")
    .map(name => unused_rule(system.unquoted_line(name).unquoted()))
    .join("")
}

// Changes one byte of an input, or cuts it off there.
test "damaged input is judged or refused, and never crashes" (
  is_policy: Bool,
  position: u16,
  new_byte: u8?,
) with scenarios {
  var input = copy (if is_policy { policy_text } else { applicants }).bytes
  at = Int(position) % input.size
  if new_byte is some(byte) { input[at] = byte } else { input.truncate(at) }
  policy_file = if is_policy { input[..] } else { policy_text.bytes }
  transcripts_file = if is_policy { applicants.bytes } else { input[..] }
  with_tool(policy_file, transcripts_file, () => {
    printed = run_command("p t")
    if printed.exit_code == 0 {
      expect printed.stdout.contains("verdict")
      expect printed.stderr == warnings_for_damaged(is_policy, input)
    } else {
      expect printed.exit_code == 1 and printed.stdout == ""
    }
  })
}
