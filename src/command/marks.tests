// Schools' answers, in the sheets that --marks names.
import server/scenarios { CommandResult, run_command, write_file }
import /src/helpers { out_of_four, policy_text }
import /src/main { applicants, csv_report, header, list_header, refusal, with_tool }

test "more precise marks settle a file, and a rougher one undoes nothing" with scenarios {
  with_tool(policy_text, applicants, () => {
    write_file("m", "file,course,mark,reported\nJump,physics,90.2,truncated to 0.1\n")
    write_file("n", "file,course,mark,reported\nJump,Physics,90,rounded to 10\n")
    printed =
      run_command(each("p t --marks m", "p t --marks m --marks n", "p t --marks n --marks m"))
    expect printed.stdout.contains("eligible    Jump    95.0000  <95.3334      0.3333  Art\n")
    expect printed.stdout.contains("2 eligible, 2 ineligible, 0 unresolved")
  })
}

test "a mark that contradicts the transcript stops every verdict" with scenarios {
  with_tool(policy_text, applicants, () => {
    write_file("m", "file,course,mark,reported\nNear,Algebra,85,exact\n")
    expect run_command("p t --marks m")
      == refusal(`m:2: the mark "85" contradicts its scale or what was reported before`)
  })
}

test "an answer can't be reported as a band, even with no mark" with scenarios {
  marks = "file,course,mark,reported\nA,Art,,band\n"
  with_tool(out_of_four(repeats: "all"), header + "A,Art,,1,g,3.0,\n", () => {
    write_file("m", marks)
    expect run_command("p t --marks m --requests")
      == refusal(`m:2: reported must say how precise the number is, as "exact" does`)
  })
}

test "a correction isn't taken for a tie" with scenarios {
  (mark, reported) = (each("3.0", "2.8", "3.5"), each("rounded", "rounded half up"))
  with_tool(out_of_four(), header + "A,Art,1,1,g,2.9,\n", () => {
    write_file("m", "file,course,mark,reported\nA,Art,{mark},{reported} to 0.1\n")
    expect run_command("p t --marks m --csv") == refusal(
      "m:2: the mark \"{mark}\" differs from an earlier 2.9, rounded to the same step; "
        + "correct the earlier mark where it stands"
    )
  })
}

test "a correction of an earlier sheet is refused, whatever came between" with scenarios {
  marks = "file,course,mark,reported\nA,Art,2.99,rounded to 0.01\nA,Art,2.9,truncated to 0.1\n"
  with_tool(out_of_four(repeats: "all"), header + "A,Art,,1,g,3.0,\n", () => {
    write_file("m", marks)
    write_file("n", "file,course,mark,reported\nA,Art,3.00,rounded half up to 0.010\n")
    expect run_command("p t --marks m --marks n --csv") == refusal(
      `n:2: the mark "3.00" differs from an earlier 2.99, rounded to the same step; `
        + "correct the earlier mark where it stands"
    )
  })
}

test "a mark that was truncated, or rounded to another step, isn't being corrected" with scenarios {
  rows = "file,course,credits,scale,mark,reported\nA,Art,1,g,2.9,truncated to 0.1\nB,Art,1,g,3.0,\n"
  marks = "file,course,mark,reported\nA,Art,3.0,rounded to 0.1\nB,Art,3,rounded to 1\n"
  expected = """
    S,ineligible,A,2.9500,yes,3.0000,no,0.0500,Art,
    S,unresolved,B,2.9500,yes,3.0500,yes,0.1000,Art,

    """

  with_tool(out_of_four(repeats: "all"), rows, () => {
    write_file("m", marks)
    expect run_command("p t --marks m --csv") == CommandResult { stdout: csv_report(expected) }
  })
}

test "one school's answer can't decide another school's row" with scenarios {
  answer = each("2.96,exact", ",", "unavailable,")
  rows = "file,course,credits,scale,mark,school\n1.10,Art,1,g,3.0,East\n1.1,Art,1,g,3.0,West\n"
  with_tool(out_of_four(), rows, () => {
    write_file("m", list_header + "East,1.1,Art,1,from 2.95 to 3.05,{answer}\n")
    expect run_command("p t --marks m --csv")
      == refusal(`m:2: the school is "East", but the transcripts have "West" for attempt 1 at Art`)
  })
}

test "an answer's school may be retyped, protected or blank" with scenarios {
  rows = """
    file,course,credits,scale,mark,school
    A,Art,1,g,3.0,East High
    B,Art,1,g,2.9,West
    C,Art,1,g,3.0,
    D,Art,1,g,3.0,@Home
    """

  answers = """
    EASTHIGH,A,Art,1,,3.00,rounded to 0.1
    ,B,Art,1,,2.95,exact
    West,C,Art,1,,3.02,rounded to 0.01
    '@Home,D,Art,1,,3.05,truncated to 0.01
    @Home,D,Art,1,,,
    """

  expected = """
    S,eligible,C,3.0150,yes,3.0250,yes,0.0100,Art,
    S,eligible,D,3.0500,yes,3.0500,yes,,,
    S,ineligible,B,2.9500,yes,2.9500,yes,,,
    S,unresolved,A,2.9500,yes,3.0500,yes,0.1000,Art,

    """

  with_tool(out_of_four(), rows, () => {
    write_file("m", list_header + answers)
    expect run_command("p t --marks m --csv") == CommandResult { stdout: csv_report(expected) }
  })
}

test "a course that was printed with a protective ' is understood" with scenarios {
  rows = """
    file,course,credits,scale,mark,school
    A,@Home Study,1,pct,90,East
    A,Art,1,g,3.5,East
    B,Art,1,g,3.5,West

    """

  name = each("'@Home Study", "@Home Study", "\u{2019}@HOME study")
  answers = """
    East,A,{name},1,from 89.5 below 90.5,89.7,exact
    East,A,Art,1,from 3.45 to 3.55,,
    West,B,Art,1,from 3.45 to 3.55,UNAVAILABLE,exact

    """

  expected = """
    S,ineligible,A,3.2250,yes,3.2750,yes,0.0500,Art,
    S,unresolved,B,3.4500,yes,3.5500,yes,0.1000,Art,

    """

  with_tool(out_of_four(`"S": 3.5`), rows, () => {
    write_file("m", list_header + answers)
    expect run_command("p t --requests").stdout.contains("'@Home Study")
    expect run_command("p t --marks m --csv") == CommandResult { stdout: csv_report(expected) }
  })
}

test "an answer from '@Home names that school, or the one that's printed so" with scenarios {
  rows = """
    file,course,credits,scale,mark,school
    A,Art,1,g,3.0,@Home
    B,Art,1,g,3.0,'@Home
    =C,@Lab,1,g,3.0,East
    """

  marks = """
    school,file,course,mark,reported
    '@Home,A,Art,2.96,exact
    '@Home,B,Art,3.04,exact
    East,'=C,«@LAB,3,exact
    """

  expected = """
    S,eligible,B,3.0400,yes,3.0400,yes,,,
    "S","eligible","'=C","3.0000","yes","3.0000","yes","","",""
    S,ineligible,A,2.9600,yes,2.9600,yes,,,

    """

  with_tool(out_of_four(repeats: "all"), rows, () => {
    write_file("m", marks)
    expect run_command("p t --marks m --csv") == CommandResult { stdout: csv_report(expected) }
  })
}

test "a file id can't have another quote in place of its protective '" with scenarios {
  with_tool(out_of_four(repeats: "all"), header + "=C,Art,,1,g,3.0,\n", () => {
    write_file("m", "file,course,mark,reported\n’=C,Art,3,exact\n")
    expect run_command("p t --marks m --csv")
      == refusal("m:2: there's no file ’=C in the transcripts")
  })
}
