// Which courses, schools and file ids are the same, however they were typed.
import server/scenarios { CommandResult, run_command }
import /src/helpers { out_of_four, policy_text }
import /src/main { csv_report, header, list_header, refusal, short_header, with_tool }

test "no kind of space or invisible character hides a repeat" with scenarios {
  name =
    each("Art\u{202f}I", "Art \u{2003}I", "Art\u{3000}I", "Art I\u{200b}", "A\u{ad}rt \u{feff} I")
  with_tool(policy_text, "{header}A,Art I,1,1,plain,50,\nA,{name},2,1,plain,95,\n", () => {
    expect run_command("p t").stdout.contains("\neligible  A     95.0000  <96.0000")
  })
}

test "a repeat counts as one, whichever keyboard its name was typed on" with scenarios {
  (first, second) = each(
    ("MATH 101", "MATH101"),
    ("Women's Studies", "Women\u{2019}s Studies"),
    ("Art - I", "Art \u{2013} I"),
    ("Art", "Art\u{7f}"),
    ("数学1", "数学１"),
    ("FİZİK", "Fizik"),
  )

  with_tool(policy_text, "{header}A,{first},1,1,plain,50,\nA,{second},2,1,plain,95,\n", () => {
    expect run_command("p t").stdout.contains("\neligible  A     95.0000  <96.0000")
  })
}

test "a space between two digits makes another course, in any script" with scenarios {
  rows = """
    A,Algebra ١ ٢,,1,g,3.0
    A,Algebra ١٢,,1,g,3.6
    B,Algebra १२,,1,g,2.0
    B,Algebra १ २,1,3,g,1.0
    B,Algebra१  २,2,3,g,3.0
    """

  expected = """
    S,eligible,A,3.2500,yes,3.3500,yes,0.0500,Algebra ١ ٢,
    S,ineligible,B,2.7000,yes,2.8000,yes,0.0750,Algebra १ २,2

    """

  with_tool(out_of_four(), short_header + rows, () => {
    expect run_command("p t --csv") == CommandResult { stdout: csv_report(expected) }
  })
}

test "a course gets its rule and its repeats in any style of quote" with scenarios {
  rules = out_of_four(repeats: "all", by_course: `"Seminar “Faust”": "best"`)
  rows = """
    A,Seminar “Faust”,1,1,g,1.0
    A,Seminar “Faust”,2,1,g,3.5
    B,Seminar «Faust»,1,1,g,1.0
    B,Seminar « Faust »,2,1,g,3.5
    C,Seminar 「Faust」,1,1,g,1.0
    C,Seminar ‚Faust‘,2,1,g,3.5
    C,Seminar 'Faust',3,1,g,2.0
    C,Seminar 《Faust》,4,1,g,2.0
    D,Seminar Faust,1,1,g,1.0
    D,Seminar ‹Faust›,1,1,g,3.5
    """

  expected = """
    S,eligible,A,3.4500,yes,3.5500,yes,0.1000,Seminar “Faust”,2
    S,eligible,B,3.4500,yes,3.5500,yes,0.1000,Seminar «Faust»,2
    S,eligible,C,3.4500,yes,3.5500,yes,0.1000,Seminar 「Faust」,2
    S,ineligible,D,2.2000,yes,2.3000,yes,0.0500,Seminar Faust,

    """

  with_tool(rules, short_header + rows, () => {
    expect run_command("p t --csv") == CommandResult { stdout: csv_report(expected) }
  })
}

test "a school is sent its rows in any style of quote" with scenarios {
  rows = """
    file,course,credits,scale,mark,school
    A,Art,1,g,3.0,Lycée “Hugo”
    B,Art,1,g,3.0,Lycée «Hugo»
    C,Art,1,g,3.0,Lycée Hugo
    """

  expected = "Lycée “Hugo”,A,Art,1,from 2.95 to 3.05,,\nLycée “Hugo”,B,Art,1,from 2.95 to 3.05,,\n"
  with_tool(out_of_four(repeats: "all"), rows, () => {
    expect run_command(`p t --requests --school 'Lycée "Hugo"'`)
      == CommandResult { stdout: list_header + expected }
  })
}

test "an id that only looks like another doesn't get a verdict of its own" with scenarios {
  (first, second) = each(
    ("A 1", "A\u{a0}1"),
    ("A-1", "A\u{2011}1"),
    ("É1", "E\u{301}1"),
    ("A1", "A1\u{7f}"),
    ("A'1", "A»1"),
  )

  with_tool(policy_text, "{header}{first},Art,,1,plain,50,\n{second},Math,,9,plain,95,\n", () => {
    printed = run_command("p t")
    expect printed.stdout == "" and printed.exit_code == 1 and printed.stderr.contains("t:3: ")
  })
}

test "an id that lost its leading zeros doesn't get a verdict of its own" with scenarios {
  with_tool(out_of_four(), short_header + "007,Art,,1,g,2.8\n7,Music,,1,g,3.5\n", () => {
    expect run_command("p t --csv")
      == refusal(`t:3: the file "7" looks like "007" above, but is typed differently`)
  })
}

test "ids that differ in other zeros, or in case, are different files" with scenarios {
  rows = """
    007,Art,,1,g,2.8
    70,Art,,1,g,3.0
    007,Music,,1,g,3.5
    A07,Art,,1,g,2.0
    A7,Art,,1,g,3.5
    a7,Art,,1,g,1.0

    """

  expected = """
    S,eligible,007,3.1000,yes,3.2000,yes,0.0500,Art,
    S,eligible,A7,3.4500,yes,3.5500,yes,0.1000,Art,
    S,ineligible,A07,1.9500,yes,2.0500,yes,0.1000,Art,
    S,ineligible,a7,0.9500,yes,1.0500,yes,0.1000,Art,
    S,unresolved,70,2.9500,yes,3.0500,yes,0.1000,Art,

    """

  with_tool(out_of_four(), short_header + rows, () => {
    expect run_command("p t --csv") == CommandResult { stdout: csv_report(expected) }
  })
}
