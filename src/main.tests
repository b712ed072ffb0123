// These tests run the real main on a simulated machine.
import server/scenarios { CommandResult, run_command, write_file }

const barley: [u8] = embed "../examples/barley.txt"

const usual_ladder = """
  class Foundation rest-years 3 inspections 1 germination 80% test-months 12
  class Registered rest-years 2 inspections 1 germination 85% test-months 9
  class Certified rest-years 1 inspections 1 germination 85% test-months 9
  """

// Many journals open with these, which are then lines 4 to 6.
const sale_to_hillfarm = """
  2026-01-05 receive R1 100kg as Registered
  2026-01-10 test R1 95%
  2026-03-10 sell R1 50kg to Hillfarm
  """

// The machine starts with the example's journal, in the file `barley`.
fn with_tool(scene: fn()) {
  scenarios.run(main, autostart: false, files: [("barley", barley)], scene)
}

// Runs a command on a journal of these events. After the usual ladder, the first is on line 4.
fn expect_run(events: Str, command: Str, expected: CommandResult, ladder: Str = usual_ladder) {
  with_tool(() => {
    write_file("journal", "{ladder}\n{events}")
    expect run_command("journal {command}") == expected
  })
}

fn printed(report: Str) -> CommandResult { CommandResult { stdout: "{report}\n" } }

fn refused(message: Str) -> CommandResult {
  CommandResult { exit_code: 1, stderr: "seedlot: {message}\n" }
}

fn expect_report(command: Str, expected: Str) {
  with_tool(() => {
    expect run_command("barley {command} --on 2027-01-07")
      == CommandResult { stdout: "As of 2027-01-07\n{expected}\n" }
  })
}

test "the example's report for lots" with scenarios {
  expect_report(
    "lots",
    """
      LOT  CLASS            WEIGHT  STATE
      B1   Breeder        7.500 kg  in stock
      F1   Foundation   170.000 kg  in stock
      R1   Registered  2700.000 kg  in stock
      R2   Certified      0.000 kg  used up
      R2a  Certified    450.250 kg  in stock
      R3   Certified   1900.000 kg  in stock
      M1   Certified   1500.000 kg  in stock

      received      20.000 kg
      harvested   7960.250 kg
      planted     -252.500 kg
      sold       -1000.000 kg
      discarded      0.000 kg
      in stock    6727.750 kg
      """,
  )
}

test "the example's report for saleable" with scenarios {
  expect_report(
    "saleable",
    """
      LOT  CLASS            WEIGHT  LAST TEST          EXPIRY
      R1   Registered  2700.000 kg  93% on 2026-09-15  2027-06-15
      M1   Certified   1500.000 kg  90% on 2026-10-20  2027-07-20
      """,
  )
}

test "the example's report for plantable" with scenarios {
  expect_report(
    "plantable",
    """
      LOT  CLASS            WEIGHT  PRODUCES    LAST TEST
      B1   Breeder        7.500 kg  Foundation  97% on 2024-03-05
      F1   Foundation   170.000 kg  Registered  95% on 2024-09-10
      R1   Registered  2700.000 kg  Certified   93% on 2026-09-15
      """,
  )
}

test "the example's report for plantable --field Hill" with scenarios {
  expect_report(
    "plantable --field Hill",
    """
      LOT  CLASS            WEIGHT  PRODUCES   LAST TEST
      B1   Breeder        7.500 kg  Certified  97% on 2024-03-05
      F1   Foundation   170.000 kg  Certified  95% on 2024-09-10
      R1   Registered  2700.000 kg  Certified  93% on 2026-09-15
      """,
  )
}

test "the example's report for retest" with scenarios {
  expect_report(
    "retest",
    """
      LOT  CLASS            WEIGHT  LAST TEST          EXPIRY      WHY
      B1   Breeder        7.500 kg  97% on 2024-03-05  2026-03-05  its test has expired
      F1   Foundation   170.000 kg  95% on 2024-09-10  2025-09-10  its test has expired
      R2a  Certified    450.250 kg  -                  -           it hasn't been tested
      R3   Certified   1900.000 kg  81% on 2026-09-15  2027-06-15  its germination is too low
      """,
  )
}

test "the example's report for downgrades" with scenarios {
  expect_report(
    "downgrades",
    """
      R2   Registered to Certified: lowered by an inspection
             line 28: 2025-11-03 inspect R2 as Certified # off-types in the grow-out
      R2a  Registered to Certified: it comes from R2, which was lowered by an inspection
             line 28: 2025-11-03 inspect R2 as Certified # off-types in the grow-out
      R3   Registered to Certified: planted before the field had rested
             line 18: 2024-08-25 other-crop Creek
      M1   Registered to Certified: it comes from R2, which was lowered by an inspection
             line 28: 2025-11-03 inspect R2 as Certified # off-types in the grow-out
      M1   Registered to Certified: blended with R2
             line 35: 2026-10-01 blend M1 from R1 500kg R2 2000kg
      """,
  )
}

test "the reports name a field's earlier crop, missed inspections and a lost crop" with scenarios {
  with_tool(() => {
    write_file("poor", concat([
      barley,
      """
        2027-04-01 plant G in Hill from B1 1kg
        2027-05-01 abandon G
        2027-05-02 plant H in North from B1 1kg
        2027-09-01 harvest H 9kg
        """,
    ]))

    expect run_command("poor downgrades --on 2027-09-01").stdout.ends_with("""
      G    Foundation to Certified: planted too soon after R2, which is Certified
             line 26: 2025-08-19 harvest R2 2450.25kg
      H    Foundation to Registered: planted too soon after R1, which is Registered
             line 25: 2025-08-18 harvest R1 3200kg
      H    Foundation to uncertified: harvested with too few inspections
             line 41: 2027-09-01 harvest H 9kg

      """)

    expect run_command("poor lots --on 2027-09-01").stdout
      .contains("G    Certified       0.000 kg  abandoned\n")
  })
}

test "an earlier day's report says that it leaves events out" with scenarios {
  with_tool(() => {
    expect run_command("barley downgrades --on 2025-11-02") == CommandResult {
      stdout: "As of 2025-11-02\nNo lot has been downgraded.\n",
      stderr: "seedlot: events after 2025-11-02 are left out, starting at line 28\n",
    }

    expect run_command("barley lots --on 2025-05-01").stdout.contains("0.000 kg  growing in Hill")
  })
}

test "reports are for today unless a day is given" with scenarios {
  with_tool(() => {
    expect run_command("barley lots").stdout.starts_with("As of {time.date(Clock.now())}\n")
    expect run_command("barley saleable --on 9999-12-31")
      == CommandResult { stdout: "As of 9999-12-31\nNothing may be sold.\n" }
  })
}

test "a refusal exits with 1, and a bad command line or file with 2" with scenarios {
  with_tool(() => {
    write_file("late", concat([barley, "2027-07-20 sell M1 1kg\n"]))
    expect run_command("late lots --on 2027-01-07") == CommandResult {
      exit_code: 1,
      stderr: "seedlot: line 38: M1 can't be sold: its test has expired\n",
    }

    expect run_command("barley plantable --field Moon --on 2027-01-07")
      == CommandResult { exit_code: 1, stderr: "seedlot: there's no field Moon\n" }
    expect run_command("missing lots")
      == CommandResult { exit_code: 2, stderr: "seedlot: \"missing\": no such file or folder\n" }
    expect run_command("barley lots --on 2027-02-30").exit_code == 2
    expect run_command("barley").exit_code == 2
  })
}

test "a finding on received seed lowers its piece and its crop" with scenarios {
  events = """
    2025-03-01 field North clear-since 2019-09-01
    2025-03-01 receive F1 100kg as Foundation
    2025-03-02 split F1 into F1a 40kg
    2025-04-10 plant R1 in North from F1 60kg
    2025-07-10 inspect R1 pass
    2025-08-20 harvest R1 1800kg
    2025-11-03 inspect F1 as Registered # notice from the supplier
    """

  expected = printed("""
    As of 2025-12-01
    F1   Foundation to Registered: lowered by an inspection
           line 10: 2025-11-03 inspect F1 as Registered # notice from the supplier
    F1a  Foundation to Registered: it comes from F1, which was lowered by an inspection
           line 10: 2025-11-03 inspect F1 as Registered # notice from the supplier
    R1   Registered to Certified: it comes from F1, which was lowered by an inspection
           line 10: 2025-11-03 inspect F1 as Registered # notice from the supplier
    """)

  expect_run(events, "downgrades --on 2025-12-01", expected)
}

test "a finding on a piece lowers its blend, and not its parent" with scenarios {
  events = """
    2026-03-01 receive A 100kg as Registered
    2026-03-01 receive B 50kg as Registered
    2026-03-02 split A into A1 30kg A2 20kg
    2026-03-03 blend M from A1 10kg B 10kg
    2026-03-04 inspect A1 fail
    2026-03-05 inspect A1 pass
    2026-03-05 inspect B as Foundation
    """

  expected = printed("""
    As of 2026-04-01
    LOT  CLASS           WEIGHT  STATE
    A    Registered   50.000 kg  in stock
    B    Registered   40.000 kg  in stock
    A1   uncertified  20.000 kg  in stock
    A2   Registered   20.000 kg  in stock
    M    uncertified  20.000 kg  in stock

    received   150.000 kg
    harvested    0.000 kg
    planted      0.000 kg
    sold         0.000 kg
    discarded    0.000 kg
    in stock   150.000 kg
    """)

  expect_run(events, "lots --on 2026-04-01", expected)
}

test "a blend's finding is listed after what it inherited and its ingredients" with scenarios {
  events = """
    2026-03-01 receive A 100kg as Foundation
    2026-03-01 receive B 100kg as Foundation
    2026-03-02 blend M from A 50kg B 50kg
    2026-03-03 split M into M1 25kg
    2026-03-04 inspect M as Registered
    2026-03-05 inspect A as Registered
    """

  expected = printed("""
    As of 2026-04-01
    A   Foundation to Registered: lowered by an inspection
          line 9: 2026-03-05 inspect A as Registered
    M   Foundation to Registered: it comes from A, which was lowered by an inspection
          line 9: 2026-03-05 inspect A as Registered
    M   Foundation to Registered: blended with A
          line 6: 2026-03-02 blend M from A 50kg B 50kg
    M   Foundation to Registered: lowered by an inspection
          line 8: 2026-03-04 inspect M as Registered
    M1  Foundation to Registered: it comes from M, which was lowered by an inspection
          line 8: 2026-03-04 inspect M as Registered
    """)

  expect_run(events, "downgrades --on 2026-04-01", expected)
}

test "a test's life runs from the day that it was made" with scenarios {
  events = """
    2026-03-01 receive R1 100kg as Registered
    2026-03-01 receive R2 100kg as Registered
    2026-03-01 test R1 95% made 2025-09-15
    2026-03-01 test R2 95% made 2025-09-16
    2026-03-02 split R1 into R1a 25kg
    2026-06-14 sell R1 5kg
    """

  expected = printed("""
    As of 2026-06-15
    LOT  CLASS          WEIGHT  LAST TEST          EXPIRY      WHY
    R1   Registered  70.000 kg  95% on 2025-09-15  2026-06-15  its test has expired
    R1a  Registered  25.000 kg  95% on 2025-09-15  2026-06-15  its test has expired
    """)

  expect_run(events, "retest --on 2026-06-15", expected)
}

test "the test made last counts, or of two on one day the one logged later" with scenarios {
  events = """
    2026-03-01 receive A 10kg as Registered
    2026-03-01 receive B 10kg as Registered
    2026-03-01 receive C 10kg as Registered
    2026-03-02 split C into C1 4kg
    2026-03-10 test A 60%
    2026-03-10 test B 70%
    2026-03-20 test A 95% made 2026-03-09
    2026-03-20 test B 91% made 2026-03-10
    2026-03-20 test C1 88% made 2026-01-31
    """

  expected = printed("""
    As of 2026-04-01
    LOT  CLASS          WEIGHT  LAST TEST          EXPIRY
    B    Registered  10.000 kg  91% on 2026-03-10  2026-12-10
    C1   Registered   4.000 kg  88% on 2026-01-31  2026-10-31
    """)

  expect_run(events, "saleable --on 2026-04-01", expected)
}

test "a piece's test can't have been made before the harvest" with scenarios {
  events = """
    2025-03-01 field North clear-since 2019-09-01
    2025-03-01 receive F1 100kg as Foundation
    2025-04-10 plant R1 in North from F1 60kg
    2025-07-10 inspect R1 pass
    2025-08-20 harvest R1 1800kg
    2025-09-01 split R1 into R1a 300kg
    2025-09-10 test R1a 92% made 2025-08-20
    2025-09-10 test R1a 95% made 2025-08-19
    """

  expected = refused(
    "line 11: R1a can't have been tested before 2025-08-20, when its seed was harvested or blended"
  )

  expect_run(events, "lots --on 2025-12-01", expected)
}

test "a blend's test can't have been made before the blend" with scenarios {
  events = """
    2026-03-01 receive A 10kg as Registered
    2026-03-01 receive B 10kg as Registered
    2026-03-05 blend M from A 5kg B 5kg
    2026-03-20 test M 92% made 2026-03-05
    2026-03-20 test M 95% made 2026-03-04
    """

  expected = refused(
    "line 8: M can't have been tested before 2026-03-05, when its seed was harvested or blended"
  )

  expect_run(events, "lots --on 2026-04-01", expected)
}

test "a test can't have been made after its line's day" with scenarios {
  events = """
    2026-03-01 receive A 10kg as Registered
    2026-03-20 test A 92% made 2026-03-20
    2026-03-20 test A 95% made 2026-03-21
    """

  expected = refused("line 6: A can't have been tested on a date that's still to come")

  expect_run(events, "lots --on 2026-04-01", expected)
}

test "a test reaches the pieces that were split off after the day that it was made" with scenarios {
  events = """
    2026-03-01 receive A 100kg as Registered
    2026-03-01 receive B 10kg as Registered
    2026-03-05 split A into A1 10kg
    2026-03-06 split A into A2 20kg A3 5kg A4 5kg
    2026-03-07 split A2 into A2x 8kg
    2026-03-08 blend M from A2 2kg B 2kg
    2026-03-09 test A3 88% made 2026-03-06
    2026-03-09 test A4 50% made 2026-03-05
    2026-03-20 test A 94% made 2026-03-05
    2026-03-21 test A2x 90% made 2026-03-06
    """

  expected = printed("""
    As of 2026-04-01
    LOT  CLASS          WEIGHT  LAST TEST          EXPIRY
    A    Registered  60.000 kg  94% on 2026-03-05  2026-12-05
    A2   Registered  10.000 kg  94% on 2026-03-05  2026-12-05
    A3   Registered   5.000 kg  88% on 2026-03-06  2026-12-06
    A4   Registered   5.000 kg  94% on 2026-03-05  2026-12-05
    A2x  Registered   8.000 kg  90% on 2026-03-06  2026-12-06
    """)

  expect_run(events, "saleable --on 2026-04-01", expected)
}

test "a poor result that's logged late stops the sale of a piece's piece" with scenarios {
  events = """
    2026-03-01 receive A 100kg as Registered
    2026-03-01 test A 95%
    2026-03-10 split A into A1 30kg
    2026-03-11 split A1 into A1x 10kg
    2026-03-20 sell A1x 1kg to Coop
    2026-03-20 test A 40% made 2026-03-09
    2026-03-20 sell A1x 1kg to Coop
    """

  expected = refused("line 10: A1x can't be sold: its germination is too low")

  expect_run(events, "lots --on 2026-04-01", expected)
}

test "a late finding relabels earlier sales of its lot's crop, pieces and blends" with scenarios {
  events = """
    2025-03-01 field North clear-since 2019-09-01
    2025-03-01 receive F1 100kg as Foundation
    2025-04-10 plant R1 in North from F1 60kg
    2025-07-10 inspect R1 pass
    2025-08-20 harvest R1 1800kg
    2025-09-10 test R1 95%
    2025-09-12 split R1 into R1a 300kg
    2025-10-01 receive R2 500kg as Registered
    2025-10-01 test R2 92%
    2025-10-02 blend M from R1 100kg R2 100kg
    2025-10-20 test M 90%
    2026-02-02 sell R1 500kg to Hillfarm
    2026-02-03 sell R1a 25.5kg
    2026-02-04 sell R2 50kg to Hillfarm
    2026-03-10 sell M 200kg to Coop
    2026-03-10 inspect F1 as Registered
    2026-03-10 sell R1 40kg to Coop
    """

  expected = printed("""
    As of 2026-04-01
    LINE  DATE        BUYER     LOT      WEIGHT  SOLD AS     ACTION
    15    2026-02-02  Hillfarm  R1   500.000 kg  Registered  relabel as Certified
    16    2026-02-03  -         R1a   25.500 kg  Registered  relabel as Certified
    18    2026-03-10  Coop      M    200.000 kg  Registered  relabel as Certified
    """)

  expect_run(events, "recall --on 2026-04-01", expected)
}

test "a sale is judged by its lot's class now, and by its test's age on its own day"
    with scenarios {
  events = """
    2026-02-01 receive A 100kg as Foundation
    2026-02-01 receive B 100kg as Foundation
    2026-02-01 receive C 100kg as Foundation
    2026-02-01 test A 84% made 2025-05-01
    2026-02-01 test B 85% made 2025-06-01
    2026-02-01 test C 82%
    2026-02-28 sell A 10kg to Coop
    2026-02-28 sell B 20kg to Coop
    2026-03-01 sell B 30kg to Coop
    2026-03-01 sell C 100kg to Mill
    2026-03-20 inspect A as Registered
    2026-03-20 inspect B as Registered
    2026-03-20 inspect C fail
    """

  expected = printed("""
    As of 2027-06-01
    LINE  DATE        BUYER  LOT      WEIGHT  SOLD AS     ACTION
    10    2026-02-28  Coop   A     10.000 kg  Foundation  withdraw: tested 84% on 2025-05-01
    11    2026-02-28  Coop   B     20.000 kg  Foundation  relabel as Registered
    12    2026-03-01  Coop   B     30.000 kg  Foundation  withdraw: test expired on 2026-03-01
    13    2026-03-01  Mill   C    100.000 kg  Foundation  withdraw: uncertified
    """)

  expect_run(events, "recall --on 2027-06-01", expected)
}

test "a late result withdraws just the sales that it was the test for" with scenarios {
  events = """
    2026-03-01 receive A 100kg as Registered
    2026-03-01 test A 95%
    2026-03-04 sell A 1kg to Coop
    2026-03-05 sell A 2kg to Coop
    2026-03-06 split A into A1 30kg
    2026-03-12 test A 93%
    2026-03-13 sell A 3kg to Coop
    2026-03-13 sell A1 4kg to Mill
    2026-03-20 test A 60% made 2026-03-05
    2026-03-25 test A 40%
    """

  expected = printed("""
    As of 2026-04-01
    LINE  DATE        BUYER  LOT    WEIGHT  SOLD AS     ACTION
    7     2026-03-05  Coop   A    2.000 kg  Registered  withdraw: tested 60% on 2026-03-05
    11    2026-03-13  Mill   A1   4.000 kg  Registered  withdraw: tested 60% on 2026-03-05
    """)

  expect_run(events, "recall --on 2026-04-01", expected)
}

test "an earlier day's recall leaves out a result that was logged after it" with scenarios {
  events = """
    2026-03-01 receive A 100kg as Registered
    2026-03-01 test A 95%
    2026-03-10 sell A 10kg to Coop
    2026-03-20 test A 60% made 2026-03-05
    """

  expected = CommandResult {
    stdout: "As of 2026-03-19\nNothing needs recalling.\n",
    stderr: "seedlot: events after 2026-03-19 are left out, starting at line 7\n",
  }

  expect_run(events, "recall --on 2026-03-19", expected)
}

test "a test that's too low and had expired too is reported as too low" with scenarios {
  events = """
    2026-03-01 receive A 100kg as Foundation
    2026-03-01 test A 82% made 2025-04-01

    # Blank lines and comments have line numbers too.
    2026-03-10 sell A 250g
    2026-03-20 inspect A as Certified
    """

  expected = printed("""
    As of 2026-04-01
    LINE  DATE        BUYER  LOT    WEIGHT  SOLD AS     ACTION
    8     2026-03-10  -      A    0.250 kg  Foundation  withdraw: tested 82% on 2025-04-01
    """)

  expect_run(events, "recall --on 2026-04-01", expected)
}

test "a notice clears one buyer's sales of one lot, until their standing changes" with scenarios {
  events = """
    2026-03-01 receive A 100kg as Foundation
    2026-03-01 receive B 100kg as Foundation
    2026-03-01 receive C 100kg as Registered
    2026-03-01 test A 95%
    2026-03-01 test B 95%
    2026-03-01 test C 95%
    2026-03-02 split A into A1 30kg
    2026-03-10 sell A 1kg to Coop
    2026-03-10 sell A 2kg to Coop
    2026-03-10 sell A 3kg to Mill
    2026-03-10 sell A 4kg
    2026-03-10 sell A1 5kg to Coop
    2026-03-10 sell B 6kg to Coop
    2026-03-10 sell C 7kg to Coop
    2026-03-15 inspect A as Registered
    2026-03-15 inspect B as Registered
    2026-03-15 test C 60% made 2026-03-05
    2026-03-16 notice A to Coop
    2026-03-16 notice A
    2026-03-16 notice B to Coop
    2026-03-16 notice C to Coop
    2026-03-20 inspect B as Certified
    2026-03-20 test C 91% made 2026-03-06
    """

  expected = printed("""
    As of 2026-04-01
    LINE  DATE        BUYER  LOT    WEIGHT  SOLD AS     ACTION
    13    2026-03-10  Mill   A    3.000 kg  Foundation  relabel as Registered
    15    2026-03-10  Coop   A1   5.000 kg  Foundation  relabel as Registered
    16    2026-03-10  Coop   B    6.000 kg  Foundation  relabel as Certified
    17    2026-03-10  Coop   C    7.000 kg  Registered  release as Registered
    """)

  expect_run(events, "recall --on 2026-04-01", expected)
}

test "a new reason for withdrawing needs no new notice" with scenarios {
  events = """
    2026-03-01 receive A 100kg as Registered
    2026-03-01 test A 95%
    2026-03-10 sell A 10kg to Coop
    2026-03-15 test A 60% made 2026-03-05
    2026-03-16 notice A to Coop
    2026-03-20 inspect A fail
    2026-03-21 notice A to Coop
    """

  expected = refused("line 10: no sale of A to Coop needs recalling")

  expect_run(events, "recall --on 2026-04-01", expected)
}

test "a return is a new lot, and has its own row in the totals" with scenarios {
  events = """
    {sale_to_hillfarm}
    2026-06-01 return R1 20kg from Hillfarm into R1r
    """

  expected = printed("""
    As of 2026-07-01
    LOT  CLASS          WEIGHT  STATE
    R1   Registered  50.000 kg  in stock
    R1r  Registered  20.000 kg  in stock

    received   100.000 kg
    harvested    0.000 kg
    planted      0.000 kg
    sold       -50.000 kg
    returned    20.000 kg
    discarded    0.000 kg
    in stock    70.000 kg
    """)

  expect_run(events, "lots --on 2026-07-01", expected)
}

test "a lot that's used up can be returned, and so can returned seed" with scenarios {
  events = """
    {sale_to_hillfarm}
    2026-03-11 sell R1 30kg to Hillfarm
    2026-03-12 sell R1 20kg
    2026-06-01 return R1 60kg from Hillfarm into A
    2026-06-02 return R1 20kg from Hillfarm into B
    2026-06-02 return R1 250g into C
    2026-06-03 test A 90% made 2026-06-01
    2026-06-04 sell A 60kg to Coop
    2026-06-20 return A 10kg from Coop into D
    2026-06-21 discard B 5kg
    """

  expected = printed("""
    As of 2026-07-01
    LOT  CLASS          WEIGHT  STATE
    R1   Registered   0.000 kg  used up
    A    Registered   0.000 kg  used up
    B    Registered  15.000 kg  in stock
    C    Registered   0.250 kg  in stock
    D    Registered  10.000 kg  in stock

    received    100.000 kg
    harvested     0.000 kg
    planted       0.000 kg
    sold       -160.000 kg
    returned     90.250 kg
    discarded    -5.000 kg
    in stock     25.250 kg
    """)

  expect_run(events, "lots --on 2026-07-01", expected)
}

test "no test of a lot covers the seed that was returned from it" with scenarios {
  events = """
    {sale_to_hillfarm}
    2026-06-01 return R1 20kg from Hillfarm into R1r
    2026-06-05 test R1 96% made 2026-05-20
    2026-06-06 test R1 97%
    """

  expected = printed("""
    As of 2026-07-01
    LOT  CLASS          WEIGHT  LAST TEST  EXPIRY  WHY
    R1r  Registered  20.000 kg  -          -       it hasn't been tested
    """)

  expect_run(events, "retest --on 2026-07-01", expected)
}

test "returned seed can be split, tested and inspected without affecting its lot" with scenarios {
  events = """
    {sale_to_hillfarm}
    2026-06-01 return R1 20kg from Hillfarm into R1r
    2026-06-03 split R1r into P 5kg
    2026-06-10 test R1r 88% made 2026-06-02
    2026-06-11 inspect R1r as Certified
    """

  expected = printed("""
    As of 2026-07-01
    LOT  CLASS          WEIGHT  LAST TEST          EXPIRY
    R1   Registered  50.000 kg  95% on 2026-01-10  2026-10-10
    R1r  Certified   15.000 kg  88% on 2026-06-02  2027-03-02
    P    Certified    5.000 kg  88% on 2026-06-02  2027-03-02
    """)

  expect_run(events, "saleable --on 2026-07-01", expected)
}

test "a returned sale is recalled at its full weight, and its resale isn't" with scenarios {
  events = """
    {sale_to_hillfarm}
    2026-06-01 return R1 20kg from Hillfarm into R1r
    2026-06-02 test R1r 90%
    2026-06-03 sell R1r 15kg to Coop
    2026-06-10 test R1 60% made 2026-03-05
    """

  expected = printed("""
    As of 2026-07-01
    LINE  DATE        BUYER     LOT     WEIGHT  SOLD AS     ACTION
    6     2026-03-10  Hillfarm  R1   50.000 kg  Registered  withdraw: tested 60% on 2026-03-05
    """)

  expect_run(events, "recall --on 2026-07-01", expected)
}

test "a buyer's sales of a piece, and other buyers' sales, can't be returned" with scenarios {
  events = """
    2026-01-05 receive R1 100kg as Registered
    2026-01-10 test R1 95%
    2026-02-01 split R1 into R1a 10kg
    2026-03-10 sell R1 50kg to Hillfarm
    2026-03-10 sell R1a 10kg to Hillfarm
    2026-03-11 sell R1 10kg to Coop
    2026-03-12 sell R1 10kg
    2026-06-01 return R1 20kg from Hillfarm into A
    2026-06-02 return R1 30.001kg from Hillfarm into B
    """

  expected = refused("line 12: Hillfarm has only 30000 g of R1 to return")

  expect_run(events, "lots --on 2026-07-01", expected)
}

test "returned seed can't be sold on its old lot's test" with scenarios {
  events = """
    {sale_to_hillfarm}
    2026-06-01 return R1 20kg from Hillfarm into R1r
    2026-06-02 sell R1 5kg to Coop
    2026-06-02 sell R1r 5kg to Coop
    """

  expected = refused("line 9: R1r can't be sold: it hasn't been tested")

  expect_run(events, "lots --on 2026-07-01", expected)
}

test "a piece of returned seed can't have been tested before the return" with scenarios {
  events = """
    {sale_to_hillfarm}
    2026-06-01 return R1 20kg from Hillfarm into R1r
    2026-06-03 split R1r into P 5kg
    2026-06-10 test P 92% made 2026-05-31
    """

  expected =
    refused("line 9: P can't have been tested before 2026-06-01, when its seed was returned")

  expect_run(events, "lots --on 2026-07-01", expected)
}

test "returned seed inherits its lot's downgrade, whenever it came back" with scenarios {
  events = """
    {sale_to_hillfarm}
    2026-06-01 return R1 20kg from Hillfarm into A
    2026-06-02 test A 90%
    2026-06-03 sell A 15kg to Coop
    2026-06-10 inspect R1 as Certified
    2026-06-11 return R1 30kg from Hillfarm into B
    """

  expected = printed("""
    As of 2026-07-01
    R1  Registered to Certified: lowered by an inspection
          line 10: 2026-06-10 inspect R1 as Certified
    A   Registered to Certified: it comes from R1, which was lowered by an inspection
          line 10: 2026-06-10 inspect R1 as Certified
    B   Registered to Certified: it comes from R1, which was lowered by an inspection
          line 10: 2026-06-10 inspect R1 as Certified
    """)

  expect_run(events, "downgrades --on 2026-07-01", expected)
}

test "a finding on a lot reaches the buyers of its returned seed" with scenarios {
  events = """
    {sale_to_hillfarm}
    2026-06-01 return R1 20kg from Hillfarm into A
    2026-06-02 test A 90%
    2026-06-03 sell A 15kg to Coop
    2026-06-10 inspect R1 as Certified
    2026-06-11 return R1 30kg from Hillfarm into B
    """

  expected = printed("""
    As of 2026-07-01
    LINE  DATE        BUYER     LOT     WEIGHT  SOLD AS     ACTION
    6     2026-03-10  Hillfarm  R1   50.000 kg  Registered  relabel as Certified
    9     2026-06-03  Coop      A    15.000 kg  Registered  relabel as Certified
    """)

  expect_run(events, "recall --on 2026-07-01", expected)
}

test "a blend or a split that names a lot as #3 is refused, and doesn't lose it" with scenarios {
  events = """
    2026-01-05 receive A 100kg as Registered
    2026-01-05 receive B 100kg as Registered
    2026-01-05 receive 3 100kg as Certified
    2026-02-01 {each("blend M from A 10kg B 10kg #3 10kg", "split A into X 1g #3 1g")}
    """

  expected =
    refused("line 7: expected a # with a space on each side to start a comment, but found #3")

  expect_run(events, "lots --on 2026-04-01", expected)
}

test "a name may have a # inside it, and a comment may have any word" with scenarios {
  events = """
    #bins in the east shed
    2026-01-05 receive Bin#3 100kg as Registered # bin #3, door\u{a0}2
    2026-01-10\ttest Bin#3 95% #
    2026-03-10 sell Bin#3 50kg to Müller\r
    2026-04-01 inspect Bin#3 as Certified
    """

  expected = printed("""
    As of 2026-05-01
    LINE  DATE        BUYER   LOT       WEIGHT  SOLD AS     ACTION
    7     2026-03-10  Müller  Bin#3  50.000 kg  Registered  relabel as Certified
    """)

  expect_run(events, "recall --on 2026-05-01", expected)
}

test "an inspection that's pasted twice doesn't earn a class that needs two" with scenarios {
  ladder = """
    class Foundation rest-years 3 inspections 1 germination 80% test-months 12
    class Registered rest-years 2 inspections 2 germination 85% test-months 9
    class Certified rest-years 1 inspections 1 germination 85% test-months 9
    """

  events = """
    2026-03-01 field North clear-since 2019-09-01
    2026-03-01 field Creek clear-since 2019-09-01
    2026-03-01 field Hill clear-since 2019-09-01
    2026-03-01 receive F 100kg as Foundation
    2026-04-10 plant X in North from F 10kg
    2026-04-10 plant Y in Creek from F 10kg
    2026-04-10 plant Z in Hill from F 10kg
    2026-06-01 inspect X pass
    2026-06-01 inspect Y pass
    2026-06-01 inspect Z pass
    2026-06-01 inspect X pass
    2026-06-02 inspect Y pass
    2026-06-02 inspect Z pass
    2026-06-02 inspect Z fail
    2026-08-20 harvest X 300kg
    2026-08-20 harvest Y 300kg
    2026-08-20 harvest Z 300kg
    """

  expected = printed("""
    As of 2026-09-01
    X  Registered to Certified: harvested with too few inspections
         line 18: 2026-08-20 harvest X 300kg
    Z  Registered to uncertified: lowered by an inspection
         line 17: 2026-06-02 inspect Z fail
    """)

  expect_run(events, "downgrades --on 2026-09-01", expected, ladder)
}

test "an unseen character after a buyer's name is refused by its code" with scenarios {
  code = each("2028", "2029", "0085", "000B", "00A0", "200B", "200E")
  char = Char.of(u32(code.parse_digits(16) else panic("a code"))) else panic("a character")
  events = """
    {sale_to_hillfarm}{char}
    2026-06-01 return R1 20kg from Hillfarm into R1r
    """

  expected = refused("line 6: expected a visible character, a space or a tab, but found U+{code}")

  expect_run(events, "lots --on 2026-07-01", expected)
}

test "a notice doesn't pass over a sale whose buyer ends in a no-break space" with scenarios {
  events = """
    2026-01-05 receive R1 100kg as Registered
    2026-01-10 test R1 95%
    2026-03-10 sell R1 20kg to Hillfarm
    2026-03-11 sell R1 30kg to Hillfarm\u{a0}
    2026-04-01 inspect R1 fail
    2026-04-02 notice R1 to Hillfarm
    """

  expected = refused("line 7: expected a visible character, a space or a tab, but found U+00A0")

  expect_run(events, "recall --on 2026-05-01", expected)
}

test "plantable shows each lot's last test, even one that's dead or has expired" with scenarios {
  events = """
    2026-01-05 receive A 100kg as Foundation
    2026-01-05 receive B 50kg as Registered
    2026-01-05 receive C 20kg as Registered
    2026-01-05 receive D 20kg as Certified
    2026-01-10 test A 95% made 2024-11-01
    2026-01-10 test B 0%
    2026-02-01 split B into B1 5kg
    """

  expected = printed("""
    As of 2026-04-01
    LOT  CLASS           WEIGHT  PRODUCES    LAST TEST
    A    Foundation  100.000 kg  Registered  95% on 2024-11-01
    B    Registered   45.000 kg  Certified   0% on 2026-01-10
    C    Registered   20.000 kg  Certified   -
    B1   Registered    5.000 kg  Certified   0% on 2026-01-10
    """)

  expect_run(events, "plantable --on 2026-04-01", expected)
}

test "a bag still names its crop's inspection after the crop before that fails" with scenarios {
  events = """
    2025-03-01 field North clear-since 2019-09-01
    2025-03-01 receive F 100kg as Foundation
    2025-04-10 plant X in North from F 10kg
    2025-07-10 inspect X pass
    2025-08-20 harvest X 300kg
    2026-04-10 plant C in North from F 10kg
    2026-07-10 inspect C fail
    2026-08-20 harvest C 300kg
    2026-09-01 split C into Bag 25kg
    2026-11-01 inspect X fail
    """

  expected = printed("""
    As of 2026-12-01
    X    Registered to uncertified: lowered by an inspection
           line 13: 2026-11-01 inspect X fail
    C    Registered to uncertified: planted too soon after X, which is uncertified
           line 8: 2025-08-20 harvest X 300kg
    C    Registered to uncertified: lowered by an inspection
           line 10: 2026-07-10 inspect C fail
    Bag  Registered to uncertified: it comes from C, which was lowered by an inspection
           line 10: 2026-07-10 inspect C fail
    """)

  expect_run(events, "downgrades --on 2026-12-01", expected)
}

test "a bag still names its seed's inspection after the crop before its own fails" with scenarios {
  events = """
    2025-03-01 field North clear-since 2019-09-01
    2025-03-01 receive F 100kg as Foundation
    2025-03-01 receive R 100kg as Registered
    2025-04-10 plant X in North from R 10kg
    2025-07-10 inspect X pass
    2025-08-20 harvest X 300kg
    2026-04-10 plant C in North from F 10kg
    2026-07-10 inspect C pass
    2026-08-20 harvest C 300kg
    2026-09-01 split C into Bag 25kg
    2026-10-01 inspect F fail
    2026-11-01 inspect X fail
    """

  expected = printed("""
    As of 2026-12-01
    F    Foundation to uncertified: lowered by an inspection
           line 14: 2026-10-01 inspect F fail
    X    Certified to uncertified: lowered by an inspection
           line 15: 2026-11-01 inspect X fail
    C    Registered to uncertified: it comes from F, which was lowered by an inspection
           line 14: 2026-10-01 inspect F fail
    C    Registered to uncertified: planted too soon after X, which is uncertified
           line 9: 2025-08-20 harvest X 300kg
    Bag  Registered to uncertified: it comes from F, which was lowered by an inspection
           line 14: 2026-10-01 inspect F fail
    """)

  expect_run(events, "downgrades --on 2026-12-01", expected)
}
