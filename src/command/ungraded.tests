// Passes and withdrawals.
import server/scenarios { CommandResult, run_command, write_file }
import /src/helpers { out_of_four }
import /src/main { csv_report, header, list_header, refusal, ungraded_rule, unused_rule, with_tool }

fn merit_policy(by_course: Str = "") -> Text { out_of_four(`"Merit": 3.5`, "latest", by_course) }

test "a pass or a withdrawal adds no credits and no points" with scenarios {
  rows = """
    file,course,credits,scale,mark
    A-1,Art,3,pct,95
    A-1,Gym,1,pct,P
    A-1,Biology,1,pct,85
    A-1,Latin,,pct,W
    B-2,Gym,4,pct,P
    B-2,Art,1,pct,90
    """

  expected = """
    Merit,eligible,A-1,3.7500,yes,3.7500,yes,,,
    Merit,unresolved,B-2,3.0000,yes,4.0000,yes,1.0000,Art,

    """

  with_tool(merit_policy(), rows, () => {
    expect run_command("p t --csv") == CommandResult { stdout: csv_report(expected) }
  })
}

test "a label is only ungraded on its own scale, whatever its row's other cells" with scenarios {
  rows = """
    file,course,credits,scale,mark,reported
    A-1,Art,1,pct,95,
    A-1,Gym,1,pct,P,exact
    A-1,Latin,n/a,pct,W,band
    B-2,Art,1,pct,95,
    B-2,Gym,1,letters,P,
    B-2,Latin,2,letters,WD,
    """

  expected = """
    Merit,eligible,A-1,4.0000,yes,4.0000,yes,,,
    Merit,unresolved,B-2,3.0000,yes,4.0000,yes,1.0000,Gym,

    """

  with_tool(merit_policy(), rows, () => {
    expect run_command("p t --csv") == CommandResult { stdout: csv_report(expected) }

    write_file("p", merit_policy().replace(`["WD"]`, `["WD", "P"]`))
    expect run_command("p t --csv")
      == refusal(`p: "scales.letters.ungraded": "P" is also one of the scale's bands`)
  })
}

test "a label in another case, or a file with nothing graded, stops every verdict" with scenarios {
  start = "file,course,credits,scale,mark\nA-1,Art,1,pct,95\n"
  with_tool(merit_policy(), start + "A-1,Gym,1,pct,P\nA-1,Latin,1,pct,w\n", () => {
    expect run_command("p t --csv")
      == refusal(`t:4: the mark "w" isn't a number of 0 or more, with at most 9 decimal places`)

    write_file("t", start + "B-2,Gym,1,pct,P\nB-2,Latin,3,pct,W\n")
    expect run_command("p t --csv")
      == refusal("t:3: the file B-2 has no credits that count, so it has no average")
  })
}

test "each repeat rule chooses among the graded attempts, which keep their numbers" with scenarios {
  rows = """
    file,course,attempt,credits,scale,mark
    A-1,Art,1,3,pct,95
    A-1,Art,2,3,pct,W
    B-2,Biology,1,3,pct,W
    B-2,Biology,2,3,pct,85
    B-2,Biology,3,3,pct,95
    C-3,Chemistry,1,0,pct,W
    C-3,Chemistry,2,3,pct,95
    C-3,Chemistry,3,3,pct,70
    D-4,Drama,1,1,pct,95
    D-4,Drama,2,1,pct,P
    D-4,Drama,3,3,pct,70
    E-5,Art,1,3,pct,W
    E-5,Art,2,3,pct,90
    F-6,Art,1,3,pct,90
    F-6,Art,2,3,pct,W
    """

  expected = """
    Merit,eligible,A-1,4.0000,yes,4.0000,yes,,,
    Merit,eligible,C-3,4.0000,yes,4.0000,yes,,,
    Merit,ineligible,B-2,3.0000,yes,3.0000,yes,,,
    Merit,ineligible,D-4,2.5000,yes,2.5000,yes,,,
    Merit,unresolved,E-5,3.0000,yes,4.0000,yes,1.0000,Art,2
    Merit,unresolved,F-6,3.0000,yes,4.0000,yes,1.0000,Art,

    """

  with_tool(merit_policy(`"Biology": "first", "Chemistry": "best", "Drama": "all"`), rows, () => {
    expect run_command("p t --csv") == CommandResult { stdout: csv_report(expected) }
  })
}

test "a rule is unused if no file has a graded attempt at its course" with scenarios {
  rows = "A,Art,,1,pct,90,\nA,Gym,,,pct,P,\nA,Law,,,pct,W,\nB,Law,,1,pct,90,\n"
  with_tool(merit_policy(`"GYM": "all", "Law": "all", "Zoo": "all"`), header + rows, () => {
    printed = run_command("p t")
    expect printed.stderr == ungraded_rule("GYM") + unused_rule("Zoo") and printed.exit_code == 0
  })
}

test "an ungraded row isn't asked about, but gives its names their order and spelling"
    with scenarios {
  rows = """
    file,course,attempt,credits,scale,mark,school
    B-2,Latin,1,2,pct,W,West High
    A-1,Art,1,1,pct,90,East High
    A-1,Gym,1,1,pct,P,East High
    A-1,Drama,1,1,pct,90,WEST HIGH
    B-2,LATIN,2,2,pct,90,west high
    """

  expected = """
    West High,B-2,Latin,2,from 89.5 below 90.5,,
    West High,A-1,Drama,1,from 89.5 below 90.5,,
    East High,A-1,Art,1,from 89.5 below 90.5,,

    """

  with_tool(merit_policy(), rows, () => {
    expect run_command("p t --requests") == CommandResult { stdout: list_header + expected }
  })
}

test "a tie goes to the course that appears first, even on an ungraded row" with scenarios {
  with_tool(
    merit_policy(),
    header + "A,Latin,1,,pct,W,\nA,Art,1,1,pct,90,\nA,LATIN,2,1,pct,90,\n",
    () => {
      expect run_command("p t").stdout.ends_with("  Latin (attempt 2)\n")
      expect run_command("p t --requests").stdout
        == list_header + ",A,Latin,2,from 89.5 below 90.5,,\n,A,Art,1,from 89.5 below 90.5,,\n"
    },
  )
}

test "a school that only has ungraded rows gets a list with just the header" with scenarios {
  rows = "file,course,credits,scale,mark,school\nA,Art,1,pct,90,East\nA,Gym,,pct,P,West\n"
  with_tool(merit_policy(), rows, () => {
    expect run_command("p t --requests --school west") == CommandResult { stdout: list_header }
  })
}

test "a mark for a withdrawal stops every verdict" with scenarios {
  with_tool(merit_policy(), header + "A-1,Art,1,3,pct,90,\nA-1,Art,2,3,pct,W,\n", () => {
    write_file("m", "file,course,attempt,mark,reported\nA-1,Art,1,89.7,exact\nA-1,Art,2,95,exact\n")
    expect run_command("p t --marks m --csv")
      == refusal("m:3: attempt 2 at Art is ungraded, so it was left out")
  })
}
