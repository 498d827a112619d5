// These tests run the real main on a simulated machine. This file has those of the command line and
// of bad input, and the helpers for the rest, which are in command/, by topic.
import json
import server/scenarios { CommandResult, run_command, start_command, write_file }
import ./helpers { out_of_four, policy_text }

pub const applicants = """
  file,course,attempt,credits,scale,mark,reported
  Near,Algebra,,3,plain,84,
  Jump,Art,,1,plain,85,
  Jump,Physics,,2,steps,90,
  Safe,Algebra,1,3,plain,60,
  Safe,Algebra,2,3,plain,85,
  Third,Band,1,1,plain,90,exact
  Third,Band,2,2,plain,80,exact

  """

pub const header = "file,course,attempt,credits,scale,mark,note\n"

pub const short_header = "file,course,attempt,credits,scale,mark\n"

pub const list_header = "school,file,course,attempt,known,mark,reported\n"

// The machine starts with the policy in the file p, and the transcripts in t.
pub fn with_tool(policy_file: [u8], transcripts_file: [u8], scene: fn()) {
  scenarios.run(main, autostart: false, files: [("p", policy_file), ("t", transcripts_file)], scene)
}

pub fn csv_report(rows: Str) -> Text {
  "scholarship,verdict,file,lowest,lowest_included,highest,highest_included,narrows_by,ask_about,"
    + "attempts\n{rows}"
}

pub fn unused_rule(name: Str) -> Text {
  "cutoff-bounds: p: warning: no file has the course \"{name}\", so its repeat rule wasn't used\n"
}

pub fn ungraded_rule(name: Str) -> Text {
  unused_rule(name).replace(", so", " with a graded mark, so")
}

pub fn stuck_file(id: Str) -> Text {
  "cutoff-bounds: t: warning: the file {id} is unresolved with nothing left to ask, "
    + "so decide it by hand\n"
}

pub fn refusal(message: Str) -> CommandResult {
  CommandResult { exit_code: 1, stderr: "cutoff-bounds: {message}\n" }
}

test "one bad row stops every verdict" with scenarios {
  with_tool(policy_text, applicants + "Safe,Art,,1,plain,7O,\n", () => {
    expect run_command("p t")
      == refusal(`t:9: the mark "7O" isn't a number of 0 or more, with at most 9 decimal places`)

    write_file("t", applicants + "Idle,Art,,0,plain,70,\n")
    expect run_command("p t")
      == refusal("t:9: the file Idle has no credits that count, so it has no average")
  })
}

test "a bad policy, a missing file and a wrong command line are told apart" with scenarios {
  with_tool(policy_text, applicants, () => {
    expect run_command("p x")
      == CommandResult { exit_code: 2, stderr: "cutoff-bounds: \"x\": no such file or folder\n" }
    expect run_command("p").exit_code == 2
    expect run_command("--help").stdout.contains("POLICY TRANSCRIPTS")

    write_file("p", policy_text.replace("best", "worst"))
    expect run_command("p t") == refusal(`p: "repeats": must be all, first, latest or best`)
  })
}

test "more precise marks settle a file, and a rougher one undoes nothing" with scenarios {
  with_tool(policy_text, applicants, () => {
    write_file("m", "file,course,mark,reported\nJump,physics,90.2,truncated to 0.1\n")
    write_file("n", "file,course,mark,reported\nJump,Physics,90,rounded to 10\n")
    printed =
      run_command(each("p t --marks m", "p t --marks m --marks n", "p t --marks n --marks m"))
    expect printed.stdout.contains("eligible    Jump    95.0000  <95.3334      0.3333  Art\n")
    expect printed.stdout.contains("2 eligible, 2 ineligible, 0 unresolved")
  })
}

test "a mark that contradicts the transcript stops every verdict" with scenarios {
  with_tool(policy_text, applicants, () => {
    write_file("m", "file,course,mark,reported\nNear,Algebra,85,exact\n")
    expect run_command("p t --marks m")
      == refusal(`m:2: the mark "85" contradicts its scale or what was reported before`)
  })
}

data NamedRules { repeats_by_course: Map<Text, Text> }

NamedRules is json.Json

// Damage may misspell "Band" in the policy, or cut the transcripts off above that course's rows.
fn warnings_for_damaged(is_policy: Bool, input: [u8]) -> Text {
  if not is_policy {
    return if input.contains("Band") { "" } else { unused_rule("Band") }
  }

  json.decode<NamedRules>(input).repeats_by_course
    .keys()
    .filter(name => name.lower_ascii() != "band")
    .map(name => unused_rule(system.unquoted_line(name).unquoted()))
    .join("")
}

// Changes one byte of an input, or cuts it off there.
test "damaged input is judged or refused, and never crashes" (
  is_policy: Bool,
  position: u16,
  new_byte: u8?,
) with scenarios {
  var input = copy (if is_policy { policy_text } else { applicants }).bytes
  at = Int(position) % input.size
  if new_byte is some(byte) { input[at] = byte } else { input.truncate(at) }
  policy_file = if is_policy { input[..] } else { policy_text.bytes }
  transcripts_file = if is_policy { applicants.bytes } else { input[..] }
  with_tool(policy_file, transcripts_file, () => {
    printed = run_command("p t")
    if printed.exit_code == 0 {
      expect printed.stdout.contains("verdict")
      expect printed.stderr == warnings_for_damaged(is_policy, input)
    } else {
      expect printed.exit_code == 1 and printed.stdout == ""
    }
  })
}

test "a sheet in another encoding is a mistake in the input" with scenarios {
  with_tool(policy_text, concat([[u8(128)], applicants.bytes]), () => {
    expect run_command("p t") == refusal("t: must be saved as UTF-8")
  })
}

test "two stray quotes can't swallow a row" with scenarios {
  with_tool(policy_text, header + "A,Art,,1,plain,50,\"\nA,Math,,9,plain,95,\"\n", () => {
    expect run_command("p t") == refusal(
      "t:2: a quote runs over what may be another row; remove it, or the cell's line breaks"
    )

    write_file(
      "t",
      header
        + "A,Art,,1,plain,50,\"late, ill,\nand excused\"\nA,Math,,9,plain,95,\"a,b,c,d,e,f,g\"\n",
    )
    expect run_command("p t").stdout.contains("\neligible  A     90.5000  <91.5000")
  })
}

test "a report that was lost doesn't count as a success" with scenarios {
  with_tool(policy_text, applicants, () => {
    tool = start_command("p t", has_piped_output: true)
    tool.close_output()
    expect tool.wait_for_exit(5s) == 3
  })
}

test "ditto marks can't take a row out of its transcript" with scenarios {
  rows = each(
    // A spreadsheet saves a cell that holds one quote as four.
    "A,Art,,1,plain,50,\n\"\"\"\",Math,,9,plain,95,\n",
    "A,Art,1,1,plain,50,\nA,\"\"\"\",2,1,plain,95,\n",
    // These were typed by hand, and one of them has no cell for the attempt.
    "A,Art,,1,plain,50,\"\nA,Math,9,plain,95,\"\n",
    "A,Art,,1,plain,50,\"\rA,Math,,9,plain,95,\"\n",
  )

  with_tool(policy_text, header + rows, () => {
    printed = run_command("p t")
    expect printed.stdout == "" and printed.exit_code == 1
  })
}

test "the list has each mark in doubt in each unresolved file, widest first" with scenarios {
  rows = """
    file,course,credits,scale,mark,reported
    A,Art,1,g,4.0,
    A,History,1,pct,85,
    A,Calculus,1,pct,90,
    A,"Physics, Lab",2,g,3.5,
    B,Art,1,g,3.2,
    C,Music,1,g,B,band
    C,Gym,0,g,3.0,
    D,Music,1,g,3.0,
    D,Art,1,g,3.0,truncated to 0.1

    """

  expected = """
    ,A,Calculus,1,from 89.5 below 90.5,,
    ,A,"Physics, Lab",1,from 3.45 to 3.55,,
    ,A,Art,1,from 3.95 to 4,,
    ,C,Music,1,above 2.5 to 3.5,,
    ,D,Music,1,from 2.95 to 3.05,,
    ,D,Art,1,from 3 below 3.1,,

    """

  with_tool(out_of_four(`"High": 3.5, "Low": 3`), rows, () => {
    expect run_command("p t --requests") == CommandResult { stdout: list_header + expected }

    write_file("p", out_of_four(`"Any": 1`))
    expect run_command("p t --requests") == CommandResult { stdout: list_header }
  })
}

test "the list has just the attempts that each repeat rule may count" with scenarios {
  by_course = `"Band": "all", "Drama": "first", "Latin": "latest"`
  rows = """
    file,course,attempt,credits,scale,mark
    A,Drama,1,1,g,3.0
    A,Drama,2,1,g,3.8
    A,Latin,1,1,g,2.0
    A,Latin,2,1,g,3.0
    A,Chemistry,3,1,g,3.0
    A,Chemistry,2,1,g,2.9
    A,chemistry,1,1,g,3.0
    A,Band,1,1,g,2.5
    A,Band,2,1,g,3.5

    """

  expected = """
    ,A,Band,1,from 2.45 to 2.55,,
    ,A,Band,2,from 3.45 to 3.55,,
    ,A,Drama,1,from 2.95 to 3.05,,
    ,A,Latin,2,from 2.95 to 3.05,,
    ,A,Chemistry,1,from 2.95 to 3.05,,
    ,A,Chemistry,3,from 2.95 to 3.05,,

    """

  with_tool(out_of_four(by_course: by_course), rows, () => {
    expect run_command("p t --requests --csv") == CommandResult { stdout: list_header + expected }
  })
}

const at_schools = """
  file,course,attempt,credits,scale,mark,school
  A,Art,,1,g,3.0,
  Z,Art,,1,g,3.9,West High
  B,Art,,1,g,3.0,East High
  B,Latin,1,1,g,2.5,east high
  B,Latin,2,1,g,3.5,WEST HIGH
  A,Music,,1,g,3.0,westhigh

  """

test "the list goes by school, as each was first spelled, with blank last" with scenarios {
  expected = """
    West High,A,Music,1,from 2.95 to 3.05,,
    West High,B,Latin,2,from 3.45 to 3.55,,
    East High,B,Latin,1,from 2.45 to 2.55,,
    East High,B,Art,1,from 2.95 to 3.05,,
    ,A,Art,1,from 2.95 to 3.05,,

    """

  with_tool(out_of_four(repeats: "all"), at_schools, () => {
    expect run_command("p t --requests") == CommandResult { stdout: list_header + expected }
  })
}

test "a school is sent only its own rows, if it has any" with scenarios {
  expected = "East High,B,Latin,1,from 2.45 to 2.55,,\nEast High,B,Art,1,from 2.95 to 3.05,,\n"
  with_tool(out_of_four(repeats: "all"), at_schools, () => {
    expect run_command("p t --requests --school 'EAST high'")
      == CommandResult { stdout: list_header + expected }

    write_file("t", at_schools + "Z,Law,,1,g,3.9,South\n")
    expect run_command("p t --requests --school South") == CommandResult { stdout: list_header }
  })
}

test "an unknown school is a mistake in the input, and a blank one in the command" with scenarios {
  with_tool(out_of_four(repeats: "all"), at_schools, () => {
    expect run_command("p t --requests --school 'North High'")
      == refusal(`t: no row has the school "North High"`)

    (options, reason) = each(
      ("--requests --school ''", "blank"),
      ("--requests --school ' \u{a0}'", "blank"),
      ("--school East", "--school needs --requests"),
      ("--school 'East High'", "--school needs --requests"),
      ("--csv --school 'North High'", "--school needs --requests"),
    )

    printed = run_command("p t {options}")
    expect printed.exit_code == 2 and printed.stdout == "" and printed.stderr.contains(reason)
  })
}

const asked = """
  file,course,credits,scale,mark,school
  A-1,Calculus,1,pct,90,East
  A-1,Art,1,g,3.5,East
  B-2,Art,1,g,3.5,East
  B-2,Music,1,g,3.5,East
  B-2,Latin,1,g,3.5,East
  C-3,Art,1,g,3.5,West

  """

test "what's unanswered or still in doubt is asked again, unless it's unavailable" with scenarios {
  answers = """
    East,A-1,Calculus,1,from 89.5 below 90.5,90.2,exact
    East,A-1,Art,1,from 3.45 to 3.55,,
    East,B-2,Art,1,from 3.45 to 3.55,3.55,rounded to 0.01
    East,B-2,Music,1,from 3.45 to 3.55,,exact
    East,B-2,Latin,1,from 3.45 to 3.55,unavailable,
    West,C-3,Art,1,from 3.45 to 3.55,Unavailable,

    """

  expected = "East,B-2,Music,1,from 3.45 to 3.55,,\nEast,B-2,Art,1,from 3.545 to 3.55,,\n"
  with_tool(out_of_four(`"S": 3.5`), asked, () => {
    write_file("m", list_header + answers)
    write_file("n", "file,course,mark,reported\nC-3,Art,3.50,rounded to 0.01\n")
    command = each("p t --marks m --marks n", "p t --marks n --marks m")
    expect run_command("{command} --requests")
      == CommandResult { stdout: list_header + expected, stderr: stuck_file("C-3") }
    expect run_command("{command} --csv").stdout.contains("S,unresolved,C-3,3.4950,yes,3.5050,yes")
  })
}

test "a row with no number still has to name a course" with scenarios {
  with_tool(out_of_four(`"S": 3.5`), asked, () => {
    write_file("m", list_header + "East,B-2,Lattin,1,from 3.45 to 3.55,unavailable,\n")
    expect run_command("p t --marks m --requests")
      == refusal("m:2: the file B-2 has no course Lattin")
  })
}

test "each file with nothing left to ask gets one warning, whichever school is kept"
    with scenarios {
  answers = """
    West,C-3,Art,1,,unavailable,
    East,A-1,Art,1,,unavailable,
    East,A-1,Calculus,1,,unavailable,

    """

  warnings = unused_rule("Law") + stuck_file("A-1") + stuck_file("C-3")
  with_tool(out_of_four(`"S": 3.5, "T": 3.51`, by_course: `"Law": "all"`), asked, () => {
    write_file("m", list_header + answers)
    printed = run_command("p t --marks m --requests {each("", "--school East", "--school West")}")
    expect printed.stderr == warnings and printed.exit_code == 0
    expect run_command("p t --marks m") == run_command("p t")
    expect run_command("p t --marks m --requests --school North")
      == refusal(`t: no row has the school "North"`)
  })
}

test "a course that was printed with a protective ' is understood" with scenarios {
  rows = """
    file,course,credits,scale,mark,school
    A,@Home Study,1,pct,90,East
    A,Art,1,g,3.5,East
    B,Art,1,g,3.5,West

    """

  name = each("'@Home Study", "@Home Study", "\u{2019}@HOME study")
  answers = """
    East,A,{name},1,from 89.5 below 90.5,89.7,exact
    East,A,Art,1,from 3.45 to 3.55,,
    West,B,Art,1,from 3.45 to 3.55,UNAVAILABLE,exact

    """

  expected = """
    S,ineligible,A,3.2250,yes,3.2750,yes,0.0500,Art,
    S,unresolved,B,3.4500,yes,3.5500,yes,0.1000,Art,

    """

  with_tool(out_of_four(`"S": 3.5`), rows, () => {
    write_file("m", list_header + answers)
    expect run_command("p t --requests").stdout.contains("'@Home Study")
    expect run_command("p t --marks m --csv") == CommandResult { stdout: csv_report(expected) }
  })
}

fn merit_policy(by_course: Str = "") -> Text { out_of_four(`"Merit": 3.5`, "latest", by_course) }

test "a pass or a withdrawal adds no credits and no points" with scenarios {
  rows = """
    file,course,credits,scale,mark
    A-1,Art,3,pct,95
    A-1,Gym,1,pct,P
    A-1,Biology,1,pct,85
    A-1,Latin,,pct,W
    B-2,Gym,4,pct,P
    B-2,Art,1,pct,90
    """

  expected = """
    Merit,eligible,A-1,3.7500,yes,3.7500,yes,,,
    Merit,unresolved,B-2,3.0000,yes,4.0000,yes,1.0000,Art,

    """

  with_tool(merit_policy(), rows, () => {
    expect run_command("p t --csv") == CommandResult { stdout: csv_report(expected) }
  })
}

test "a label is only ungraded on its own scale, whatever its row's other cells" with scenarios {
  rows = """
    file,course,credits,scale,mark,reported
    A-1,Art,1,pct,95,
    A-1,Gym,1,pct,P,exact
    A-1,Latin,n/a,pct,W,band
    B-2,Art,1,pct,95,
    B-2,Gym,1,letters,P,
    B-2,Latin,2,letters,WD,
    """

  expected = """
    Merit,eligible,A-1,4.0000,yes,4.0000,yes,,,
    Merit,unresolved,B-2,3.0000,yes,4.0000,yes,1.0000,Gym,

    """

  with_tool(merit_policy(), rows, () => {
    expect run_command("p t --csv") == CommandResult { stdout: csv_report(expected) }

    write_file("p", merit_policy().replace(`["WD"]`, `["WD", "P"]`))
    expect run_command("p t --csv")
      == refusal(`p: "scales.letters.ungraded": "P" is also one of the scale's bands`)
  })
}

test "a label in another case, or a file with nothing graded, stops every verdict" with scenarios {
  start = "file,course,credits,scale,mark\nA-1,Art,1,pct,95\n"
  with_tool(merit_policy(), start + "A-1,Gym,1,pct,P\nA-1,Latin,1,pct,w\n", () => {
    expect run_command("p t --csv")
      == refusal(`t:4: the mark "w" isn't a number of 0 or more, with at most 9 decimal places`)

    write_file("t", start + "B-2,Gym,1,pct,P\nB-2,Latin,3,pct,W\n")
    expect run_command("p t --csv")
      == refusal("t:3: the file B-2 has no credits that count, so it has no average")
  })
}

test "each repeat rule chooses among the graded attempts, which keep their numbers" with scenarios {
  rows = """
    file,course,attempt,credits,scale,mark
    A-1,Art,1,3,pct,95
    A-1,Art,2,3,pct,W
    B-2,Biology,1,3,pct,W
    B-2,Biology,2,3,pct,85
    B-2,Biology,3,3,pct,95
    C-3,Chemistry,1,0,pct,W
    C-3,Chemistry,2,3,pct,95
    C-3,Chemistry,3,3,pct,70
    D-4,Drama,1,1,pct,95
    D-4,Drama,2,1,pct,P
    D-4,Drama,3,3,pct,70
    E-5,Art,1,3,pct,W
    E-5,Art,2,3,pct,90
    F-6,Art,1,3,pct,90
    F-6,Art,2,3,pct,W
    """

  expected = """
    Merit,eligible,A-1,4.0000,yes,4.0000,yes,,,
    Merit,eligible,C-3,4.0000,yes,4.0000,yes,,,
    Merit,ineligible,B-2,3.0000,yes,3.0000,yes,,,
    Merit,ineligible,D-4,2.5000,yes,2.5000,yes,,,
    Merit,unresolved,E-5,3.0000,yes,4.0000,yes,1.0000,Art,2
    Merit,unresolved,F-6,3.0000,yes,4.0000,yes,1.0000,Art,

    """

  with_tool(merit_policy(`"Biology": "first", "Chemistry": "best", "Drama": "all"`), rows, () => {
    expect run_command("p t --csv") == CommandResult { stdout: csv_report(expected) }
  })
}

test "an ungraded row isn't asked about, but gives its names their order and spelling"
    with scenarios {
  rows = """
    file,course,attempt,credits,scale,mark,school
    B-2,Latin,1,2,pct,W,West High
    A-1,Art,1,1,pct,90,East High
    A-1,Gym,1,1,pct,P,East High
    A-1,Drama,1,1,pct,90,WEST HIGH
    B-2,LATIN,2,2,pct,90,west high
    """

  expected = """
    West High,B-2,Latin,2,from 89.5 below 90.5,,
    West High,A-1,Drama,1,from 89.5 below 90.5,,
    East High,A-1,Art,1,from 89.5 below 90.5,,

    """

  with_tool(merit_policy(), rows, () => {
    expect run_command("p t --requests") == CommandResult { stdout: list_header + expected }
  })
}

test "a tie goes to the course that appears first, even on an ungraded row" with scenarios {
  with_tool(
    merit_policy(),
    header + "A,Latin,1,,pct,W,\nA,Art,1,1,pct,90,\nA,LATIN,2,1,pct,90,\n",
    () => {
      expect run_command("p t").stdout.ends_with("  Latin (attempt 2)\n")
      expect run_command("p t --requests").stdout
        == list_header + ",A,Latin,2,from 89.5 below 90.5,,\n,A,Art,1,from 89.5 below 90.5,,\n"
    },
  )
}

test "a school that only has ungraded rows gets a list with just the header" with scenarios {
  rows = "file,course,credits,scale,mark,school\nA,Art,1,pct,90,East\nA,Gym,,pct,P,West\n"
  with_tool(merit_policy(), rows, () => {
    expect run_command("p t --requests --school west") == CommandResult { stdout: list_header }
  })
}

test "a mark for a withdrawal stops every verdict" with scenarios {
  with_tool(merit_policy(), header + "A-1,Art,1,3,pct,90,\nA-1,Art,2,3,pct,W,\n", () => {
    write_file("m", "file,course,attempt,mark,reported\nA-1,Art,1,89.7,exact\nA-1,Art,2,95,exact\n")
    expect run_command("p t --marks m --csv")
      == refusal("m:3: attempt 2 at Art is ungraded, so it was left out")
  })
}

test "a rule is unused if no file has a graded attempt at its course" with scenarios {
  rows = "A,Art,,1,pct,90,\nA,Gym,,,pct,P,\nA,Law,,,pct,W,\nB,Law,,1,pct,90,\n"
  with_tool(merit_policy(`"GYM": "all", "Law": "all", "Zoo": "all"`), header + rows, () => {
    printed = run_command("p t")
    expect printed.stderr == ungraded_rule("GYM") + unused_rule("Zoo") and printed.exit_code == 0
  })
}

test "a correction isn't taken for a tie" with scenarios {
  (mark, reported) = (each("3.0", "2.8", "3.5"), each("rounded", "rounded half up"))
  with_tool(out_of_four(), header + "A,Art,1,1,g,2.9,\n", () => {
    write_file("m", "file,course,mark,reported\nA,Art,{mark},{reported} to 0.1\n")
    expect run_command("p t --marks m --csv") == refusal(
      "m:2: the mark \"{mark}\" differs from an earlier 2.9, rounded to the same step; "
        + "correct the earlier mark where it stands"
    )
  })
}

test "one school's answer can't decide another school's row" with scenarios {
  answer = each("2.96,exact", ",", "unavailable,")
  rows = "file,course,credits,scale,mark,school\n1.10,Art,1,g,3.0,East\n1.1,Art,1,g,3.0,West\n"
  with_tool(out_of_four(), rows, () => {
    write_file("m", list_header + "East,1.1,Art,1,from 2.95 to 3.05,{answer}\n")
    expect run_command("p t --marks m --csv")
      == refusal(`m:2: the school is "East", but the transcripts have "West" for attempt 1 at Art`)
  })
}

test "an answer's school may be retyped, protected or blank" with scenarios {
  rows = """
    file,course,credits,scale,mark,school
    A,Art,1,g,3.0,East High
    B,Art,1,g,2.9,West
    C,Art,1,g,3.0,
    D,Art,1,g,3.0,@Home
    """

  answers = """
    EASTHIGH,A,Art,1,,3.00,rounded to 0.1
    ,B,Art,1,,2.95,exact
    West,C,Art,1,,3.02,rounded to 0.01
    '@Home,D,Art,1,,3.05,truncated to 0.01
    @Home,D,Art,1,,,
    """

  expected = """
    S,eligible,C,3.0150,yes,3.0250,yes,0.0100,Art,
    S,eligible,D,3.0500,yes,3.0500,yes,,,
    S,ineligible,B,2.9500,yes,2.9500,yes,,,
    S,unresolved,A,2.9500,yes,3.0500,yes,0.1000,Art,

    """

  with_tool(out_of_four(), rows, () => {
    write_file("m", list_header + answers)
    expect run_command("p t --marks m --csv") == CommandResult { stdout: csv_report(expected) }
  })
}

test "a mark that was truncated, or rounded to another step, isn't being corrected" with scenarios {
  rows = "file,course,credits,scale,mark,reported\nA,Art,1,g,2.9,truncated to 0.1\nB,Art,1,g,3.0,\n"
  marks = "file,course,mark,reported\nA,Art,3.0,rounded to 0.1\nB,Art,3,rounded to 1\n"
  expected = """
    S,ineligible,A,2.9500,yes,3.0000,no,0.0500,Art,
    S,unresolved,B,2.9500,yes,3.0500,yes,0.1000,Art,

    """

  with_tool(out_of_four(repeats: "all"), rows, () => {
    write_file("m", marks)
    expect run_command("p t --marks m --csv") == CommandResult { stdout: csv_report(expected) }
  })
}

test "a correction of an earlier sheet is refused, whatever came between" with scenarios {
  marks = "file,course,mark,reported\nA,Art,2.99,rounded to 0.01\nA,Art,2.9,truncated to 0.1\n"
  with_tool(out_of_four(repeats: "all"), header + "A,Art,,1,g,3.0,\n", () => {
    write_file("m", marks)
    write_file("n", "file,course,mark,reported\nA,Art,3.00,rounded half up to 0.010\n")
    expect run_command("p t --marks m --marks n --csv") == refusal(
      `n:2: the mark "3.00" differs from an earlier 2.99, rounded to the same step; `
        + "correct the earlier mark where it stands"
    )
  })
}

test "an answer from '@Home names that school, or the one that's printed so" with scenarios {
  rows = """
    file,course,credits,scale,mark,school
    A,Art,1,g,3.0,@Home
    B,Art,1,g,3.0,'@Home
    =C,@Lab,1,g,3.0,East
    """

  marks = """
    school,file,course,mark,reported
    '@Home,A,Art,2.96,exact
    '@Home,B,Art,3.04,exact
    East,'=C,«@LAB,3,exact
    """

  expected = """
    S,eligible,B,3.0400,yes,3.0400,yes,,,
    "S","eligible","'=C","3.0000","yes","3.0000","yes","","",""
    S,ineligible,A,2.9600,yes,2.9600,yes,,,

    """

  with_tool(out_of_four(repeats: "all"), rows, () => {
    write_file("m", marks)
    expect run_command("p t --marks m --csv") == CommandResult { stdout: csv_report(expected) }
  })
}

test "a file id can't have another quote in place of its protective '" with scenarios {
  with_tool(out_of_four(repeats: "all"), header + "=C,Art,,1,g,3.0,\n", () => {
    write_file("m", "file,course,mark,reported\n’=C,Art,3,exact\n")
    expect run_command("p t --marks m --csv")
      == refusal("m:2: there's no file ’=C in the transcripts")
  })
}

test "an answer can't be reported as a band, even with no mark" with scenarios {
  marks = "file,course,mark,reported\nA,Art,,band\n"
  with_tool(out_of_four(repeats: "all"), header + "A,Art,,1,g,3.0,\n", () => {
    write_file("m", marks)
    expect run_command("p t --marks m --requests")
      == refusal(`m:2: reported must say how precise the number is, as "exact" does`)
  })
}
