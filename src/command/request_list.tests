// The request list, and what's left on it once schools have answered.
import server/scenarios { CommandResult, run_command, write_file }
import /src/helpers { out_of_four }
import /src/main { list_header, refusal, stuck_file, unused_rule, with_tool }

test "the list has each mark in doubt in each unresolved file, widest first" with scenarios {
  rows = """
    file,course,credits,scale,mark,reported
    A,Art,1,g,4.0,
    A,History,1,pct,85,
    A,Calculus,1,pct,90,
    A,"Physics, Lab",2,g,3.5,
    B,Art,1,g,3.2,
    C,Music,1,g,B,band
    C,Gym,0,g,3.0,
    D,Music,1,g,3.0,
    D,Art,1,g,3.0,truncated to 0.1

    """

  expected = """
    ,A,Calculus,1,from 89.5 below 90.5,,
    ,A,"Physics, Lab",1,from 3.45 to 3.55,,
    ,A,Art,1,from 3.95 to 4,,
    ,C,Music,1,above 2.5 to 3.5,,
    ,D,Music,1,from 2.95 to 3.05,,
    ,D,Art,1,from 3 below 3.1,,

    """

  with_tool(out_of_four(`"High": 3.5, "Low": 3`), rows, () => {
    expect run_command("p t --requests") == CommandResult { stdout: list_header + expected }

    write_file("p", out_of_four(`"Any": 1`))
    expect run_command("p t --requests") == CommandResult { stdout: list_header }
  })
}

test "the list has just the attempts that each repeat rule may count" with scenarios {
  by_course = `"Band": "all", "Drama": "first", "Latin": "latest"`
  rows = """
    file,course,attempt,credits,scale,mark
    A,Drama,1,1,g,3.0
    A,Drama,2,1,g,3.8
    A,Latin,1,1,g,2.0
    A,Latin,2,1,g,3.0
    A,Chemistry,3,1,g,3.0
    A,Chemistry,2,1,g,2.9
    A,chemistry,1,1,g,3.0
    A,Band,1,1,g,2.5
    A,Band,2,1,g,3.5

    """

  expected = """
    ,A,Band,1,from 2.45 to 2.55,,
    ,A,Band,2,from 3.45 to 3.55,,
    ,A,Drama,1,from 2.95 to 3.05,,
    ,A,Latin,2,from 2.95 to 3.05,,
    ,A,Chemistry,1,from 2.95 to 3.05,,
    ,A,Chemistry,3,from 2.95 to 3.05,,

    """

  with_tool(out_of_four(by_course: by_course), rows, () => {
    expect run_command("p t --requests --csv") == CommandResult { stdout: list_header + expected }
  })
}

const at_schools = """
  file,course,attempt,credits,scale,mark,school
  A,Art,,1,g,3.0,
  Z,Art,,1,g,3.9,West High
  B,Art,,1,g,3.0,East High
  B,Latin,1,1,g,2.5,east high
  B,Latin,2,1,g,3.5,WEST HIGH
  A,Music,,1,g,3.0,westhigh

  """

test "the list goes by school, as each was first spelled, with blank last" with scenarios {
  expected = """
    West High,A,Music,1,from 2.95 to 3.05,,
    West High,B,Latin,2,from 3.45 to 3.55,,
    East High,B,Latin,1,from 2.45 to 2.55,,
    East High,B,Art,1,from 2.95 to 3.05,,
    ,A,Art,1,from 2.95 to 3.05,,

    """

  with_tool(out_of_four(repeats: "all"), at_schools, () => {
    expect run_command("p t --requests") == CommandResult { stdout: list_header + expected }
  })
}

test "a school is sent only its own rows, if it has any" with scenarios {
  expected = "East High,B,Latin,1,from 2.45 to 2.55,,\nEast High,B,Art,1,from 2.95 to 3.05,,\n"
  with_tool(out_of_four(repeats: "all"), at_schools, () => {
    expect run_command("p t --requests --school 'EAST high'")
      == CommandResult { stdout: list_header + expected }

    write_file("t", at_schools + "Z,Law,,1,g,3.9,South\n")
    expect run_command("p t --requests --school South") == CommandResult { stdout: list_header }
  })
}

test "an unknown school is a mistake in the input, and a blank one in the command" with scenarios {
  with_tool(out_of_four(repeats: "all"), at_schools, () => {
    expect run_command("p t --requests --school 'North High'")
      == refusal(`t: no row has the school "North High"`)

    (options, reason) = each(
      ("--requests --school ''", "blank"),
      ("--requests --school ' \u{a0}'", "blank"),
      ("--school East", "--school needs --requests"),
      ("--school 'East High'", "--school needs --requests"),
      ("--csv --school 'North High'", "--school needs --requests"),
    )

    printed = run_command("p t {options}")
    expect printed.exit_code == 2 and printed.stdout == "" and printed.stderr.contains(reason)
  })
}

const asked = """
  file,course,credits,scale,mark,school
  A-1,Calculus,1,pct,90,East
  A-1,Art,1,g,3.5,East
  B-2,Art,1,g,3.5,East
  B-2,Music,1,g,3.5,East
  B-2,Latin,1,g,3.5,East
  C-3,Art,1,g,3.5,West

  """

test "what's unanswered or still in doubt is asked again, unless it's unavailable" with scenarios {
  answers = """
    East,A-1,Calculus,1,from 89.5 below 90.5,90.2,exact
    East,A-1,Art,1,from 3.45 to 3.55,,
    East,B-2,Art,1,from 3.45 to 3.55,3.55,rounded to 0.01
    East,B-2,Music,1,from 3.45 to 3.55,,exact
    East,B-2,Latin,1,from 3.45 to 3.55,unavailable,
    West,C-3,Art,1,from 3.45 to 3.55,Unavailable,

    """

  expected = "East,B-2,Music,1,from 3.45 to 3.55,,\nEast,B-2,Art,1,from 3.545 to 3.55,,\n"
  with_tool(out_of_four(`"S": 3.5`), asked, () => {
    write_file("m", list_header + answers)
    write_file("n", "file,course,mark,reported\nC-3,Art,3.50,rounded to 0.01\n")
    command = each("p t --marks m --marks n", "p t --marks n --marks m")
    expect run_command("{command} --requests")
      == CommandResult { stdout: list_header + expected, stderr: stuck_file("C-3") }
    expect run_command("{command} --csv").stdout.contains("S,unresolved,C-3,3.4950,yes,3.5050,yes")
  })
}

test "a row with no number still has to name a course" with scenarios {
  with_tool(out_of_four(`"S": 3.5`), asked, () => {
    write_file("m", list_header + "East,B-2,Lattin,1,from 3.45 to 3.55,unavailable,\n")
    expect run_command("p t --marks m --requests")
      == refusal("m:2: the file B-2 has no course Lattin")
  })
}

test "each file with nothing left to ask gets one warning, whichever school is kept"
    with scenarios {
  answers = """
    West,C-3,Art,1,,unavailable,
    East,A-1,Art,1,,unavailable,
    East,A-1,Calculus,1,,unavailable,

    """

  warnings = unused_rule("Law") + stuck_file("A-1") + stuck_file("C-3")
  with_tool(out_of_four(`"S": 3.5, "T": 3.51`, by_course: `"Law": "all"`), asked, () => {
    write_file("m", list_header + answers)
    printed = run_command("p t --marks m --requests {each("", "--school East", "--school West")}")
    expect printed.stderr == warnings and printed.exit_code == 0
    expect run_command("p t --marks m") == run_command("p t")
    expect run_command("p t --marks m --requests --school North")
      == refusal(`t: no row has the school "North"`)
  })
}
