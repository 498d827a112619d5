// The report, as tables and as CSV.
import server/scenarios { CommandResult, run_command }
import /src/helpers { out_of_four, policy_text }
import /src/main { applicants, header, with_tool }

test "files are sorted by verdict, each with the course to ask about" with scenarios {
  expected = """
    Merit, cutoff 85: 1 eligible, 2 ineligible, 1 unresolved
    verdict     file     lowest   highest  narrows by  ask about
    eligible    Safe    85.0000  <86.0000      1.0000  Algebra (attempt 2)
    ineligible  Near    84.0000  <85.0000      1.0000  Algebra
    ineligible  Third  >83.3333  <83.3334
    unresolved  Jump    75.0000  <95.3334     20.0000  Physics

    """

  with_tool(policy_text, applicants, () => {
    expect run_command("p t") == CommandResult { stdout: expected }
  })
}

test "each scholarship gets its own table, with a blank line between them" with scenarios {
  rows = """
    A,Art,,1,pct,90,
    A,Math,,2,de,1.2,
    B,Latin,1,1,de,2.0,
    B,Latin,2,1,de,2.0,
    C,Art,,1,pct,95,
    """

  expected = """
    Top, cutoff 3.5: 1 eligible, 1 ineligible, 1 unresolved
    verdict     file   lowest  highest  narrows by  ask about
    eligible    C      4.0000   4.0000
    ineligible  B     >2.9000   3.0000      0.1000  Latin (attempts 1 and 2)
    unresolved  A     >3.4666  <3.8667      0.3333  Art

    Entry, cutoff 3: 2 eligible, 0 ineligible, 1 unresolved
    verdict     file   lowest  highest  narrows by  ask about
    eligible    A     >3.4666  <3.8667      0.3333  Art
    eligible    C      4.0000   4.0000
    unresolved  B     >2.9000   3.0000      0.1000  Latin (attempts 1 and 2)

    """

  with_tool(out_of_four(`"Top": 3.5, "Entry": 3`), header + rows, () => {
    expect run_command("p t") == CommandResult { stdout: expected }
  })
}

test "CSV has a row for each scholarship and file" with scenarios {
  expected = """
    scholarship,verdict,file,lowest,lowest_included,highest,highest_included,narrows_by,ask_about,attempts
    Merit,eligible,Safe,85.0000,yes,86.0000,no,1.0000,Algebra,2
    Merit,ineligible,Near,84.0000,yes,85.0000,no,1.0000,Algebra,
    Merit,ineligible,Third,83.3333,no,83.3334,no,,,
    Merit,unresolved,Jump,75.0000,yes,95.3334,no,20.0000,Physics,
    Entry,eligible,Near,84.0000,yes,85.0000,no,1.0000,Algebra,
    Entry,eligible,Jump,75.0000,yes,95.3334,no,20.0000,Physics,
    Entry,eligible,Safe,85.0000,yes,86.0000,no,1.0000,Algebra,2
    Entry,eligible,Third,83.3333,no,83.3334,no,,,

    """

  with_tool(policy_text.replace(`"Merit": 85`, `"Merit": 85, "Entry": 75`), applicants, () => {
    expect run_command("p t --csv") == CommandResult { stdout: expected }
  })
}

test "a course's name can't run as a formula, or steer the terminal" with scenarios {
  with_tool(policy_text, "file,course,credits,scale,mark\nA,=1+1\u{1b}[2J,1,plain,70\n", () => {
    expect run_command("p t --csv").stdout.contains("'=1+1")
    expect not run_command("p t").stdout.contains("\u{1b}")
  })
}

test "a scholarship's name can't steer the terminal" with scenarios {
  with_tool(policy_text.replace("Merit", `Me\u001brit`), applicants, () => {
    printed = run_command("p t").stdout
    expect printed.contains("rit, cutoff 85") and not printed.contains("\u{1b}")
  })
}
