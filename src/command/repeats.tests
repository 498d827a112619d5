// Repeated courses: their attempts' numbers and credits, and the policy's rules for them.
import server/scenarios { CommandResult, run_command }
import /src/helpers { out_of_four, policy_text }
import /src/main { applicants, csv_report, refusal, short_header, unused_rule, with_tool }

test "attempts may come in any order, and a blank one is the first" with scenarios {
  rules = out_of_four(repeats: "all", by_course: `"CHEM 101": "best"`)
  rows = "A,Chem101,3,1,g,3.5\nB,Chem 101,,1,g,2.0\nA,Chem 101,,1,g,1.0\nA,chem 101,2,1,g,2.0\n"
  expected = """
    S,eligible,A,3.4500,yes,3.5500,yes,0.1000,Chem101,3
    S,ineligible,B,1.9500,yes,2.0500,yes,0.1000,Chem 101,

    """

  with_tool(rules, short_header + rows, () => {
    expect run_command("p t --csv") == CommandResult { stdout: csv_report(expected) }
  })
}

test "a course whose attempts aren't numbered 1, 2, 3 stops every verdict" with scenarios {
  rule = each("all", "first", "latest", "best")
  (rows, message) = each(
    (
      "A,Chemistry,1,1,g,1.0\nA,Chemsitry,2,1,g,3.5\n",
      "t:3: the file A has attempt 2 at Chemsitry, but no attempt 1",
    ),
    (
      "A,Physics,1,1,g,1.0\nB,Physics,1,1,g,3.0\nB,Physics,2,1,g,3.0\nA,Physics,3,1,g,2.5\n",
      "t:5: the file A has attempt 3 at Physics, but no attempt 2",
    ),
    (
      "A,Biology,2025,1,g,1.0\nA,Biology,2026,1,g,3.5\n",
      "t:2: the file A has attempt 2025 at Biology, but no attempt 1",
    ),
    ("A,Drama,0,1,g,1.0\nA,Drama,2,1,g,3.5\n", "t:2: the file A has attempt 0 at Drama"),
  )

  with_tool(out_of_four(repeats: rule), short_header + rows, () => {
    expect run_command("p t --csv")
      == refusal("{message}; number each course's attempts 1, 2, 3 and so on, under one spelling")
  })
}

test "an attempt with 0 credits can't erase its course" with scenarios {
  (rule, rows, order) = each(
    ("latest", "A,Math,1,4,g,3.8\nA,Art,1,1,g,2.0\nA,Math,2,0,g,3.9\n", 2),
    ("first", "A,Math,2,4,g,3.8\nA,Art,1,1,g,2.0\nA,Math,1,0,g,3.9\n", 1),
    ("latest", "A,Math,1,4,g,3.8\nA,Math,3,4,g,W\nA,Math,2,0,g,3.9\n", 2),
    ("first", "A,Math,1,4,g,W\nA,Math,3,4,g,3.8\nA,Math,2,0,g,3.9\nA,Art,1,1,g,2.0\n", 2),
  )

  with_tool(out_of_four(repeats: rule), short_header + rows, () => {
    expect run_command("p t --csv") == refusal(
      "t:4: the file A would lose Math, since attempt {order} counts and has 0 credits; "
        + "give the credits attempted, or an ungraded label"
    )
  })
}

test "0 credits are accepted wherever they erase nothing" with scenarios {
  rules = out_of_four(repeats: "latest", by_course: `"Latin": "first", "Band": "all"`)
  rows = """
    A,Math,1,0,g,1.0
    A,Math,2,4,g,3.8
    A,Math,3,0,g,W
    B,Latin,1,0,g,W
    B,Latin,2,2,g,3.5
    B,Latin,3,0,g,1.0
    C,Band,1,1,g,3.2
    C,Band,2,0,g,1.0
    D,Gym,1,0,g,4.0
    D,Gym,2,0,g,4.0
    D,Gym,3,1,g,W
    D,Art,1,1,g,2.0
    """

  expected = """
    S,eligible,A,3.7500,yes,3.8500,yes,0.1000,Math,2
    S,eligible,B,3.4500,yes,3.5500,yes,0.1000,Latin,2
    S,eligible,C,3.1500,yes,3.2500,yes,0.1000,Band,1
    S,ineligible,D,1.9500,yes,2.0500,yes,0.1000,Art,

    """

  with_tool(rules, short_header + rows, () => {
    expect run_command("p t --csv") == CommandResult { stdout: csv_report(expected) }
  })
}

test "a course that's misspelled in the policy gets a warning, and the same report" with scenarios {
  rules = out_of_four(repeats: "all", by_course: `"Chemsitry": "best"`)
  with_tool(rules, short_header + "A,Chemistry,1,1,g,1.0\nA,Chemistry,2,1,g,3.5\n", () => {
    expect run_command("p t --csv") == CommandResult {
      stdout: csv_report("S,ineligible,A,2.2000,yes,2.3000,yes,0.1000,Chemistry,1 and 2\n"),
      stderr: unused_rule("Chemsitry"),
    }
  })
}

test "each unused rule gets one line, as the policy spells it and in its order" with scenarios {
  rules = `{"Zoo  II": "all", "b AND": "all", "Law\nand \u001border": "first", "ÉTÉ": "best"}`
  with_tool(policy_text.replace(`{"Band": "all"}`, rules), applicants, () => {
    expect run_command(each("p t", "p t --csv")).stderr
      == unused_rule("Zoo  II") + unused_rule(`Law\x0aand \x1border`) + unused_rule("ÉTÉ")
  })
}
