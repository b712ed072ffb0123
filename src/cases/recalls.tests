// What the command says that buyers must be told.
import server/scenarios { CommandResult }
import ../main { expect_run, printed, refused }

test "a late finding relabels earlier sales of its lot's crop, pieces and blends" with scenarios {
  events = """
    2025-03-01 field North clear-since 2019-09-01
    2025-03-01 receive F1 100kg as Foundation
    2025-04-10 plant R1 in North from F1 60kg
    2025-07-10 inspect R1 pass
    2025-08-20 harvest R1 1800kg
    2025-09-10 test R1 95%
    2025-09-12 split R1 into R1a 300kg
    2025-10-01 receive R2 500kg as Registered
    2025-10-01 test R2 92%
    2025-10-02 blend M from R1 100kg R2 100kg
    2025-10-20 test M 90%
    2026-02-02 sell R1 500kg to Hillfarm
    2026-02-03 sell R1a 25.5kg
    2026-02-04 sell R2 50kg to Hillfarm
    2026-03-10 sell M 200kg to Coop
    2026-03-10 inspect F1 as Registered
    2026-03-10 sell R1 40kg to Coop
    """

  expected = printed("""
    As of 2026-04-01
    LINE  DATE        BUYER     LOT      WEIGHT  SOLD AS     ACTION
    15    2026-02-02  Hillfarm  R1   500.000 kg  Registered  relabel as Certified
    16    2026-02-03  -         R1a   25.500 kg  Registered  relabel as Certified
    18    2026-03-10  Coop      M    200.000 kg  Registered  relabel as Certified
    """)

  expect_run(events, "recall --on 2026-04-01", expected)
}

test "a sale is judged by its lot's class now, and by its test's age on its own day"
    with scenarios {
  events = """
    2026-02-01 receive A 100kg as Foundation
    2026-02-01 receive B 100kg as Foundation
    2026-02-01 receive C 100kg as Foundation
    2026-02-01 test A 84% made 2025-05-01
    2026-02-01 test B 85% made 2025-06-01
    2026-02-01 test C 82%
    2026-02-28 sell A 10kg to Coop
    2026-02-28 sell B 20kg to Coop
    2026-03-01 sell B 30kg to Coop
    2026-03-01 sell C 100kg to Mill
    2026-03-20 inspect A as Registered
    2026-03-20 inspect B as Registered
    2026-03-20 inspect C fail
    """

  expected = printed("""
    As of 2027-06-01
    LINE  DATE        BUYER  LOT      WEIGHT  SOLD AS     ACTION
    10    2026-02-28  Coop   A     10.000 kg  Foundation  withdraw: tested 84% on 2025-05-01
    11    2026-02-28  Coop   B     20.000 kg  Foundation  relabel as Registered
    12    2026-03-01  Coop   B     30.000 kg  Foundation  withdraw: test expired on 2026-03-01
    13    2026-03-01  Mill   C    100.000 kg  Foundation  withdraw: uncertified
    """)

  expect_run(events, "recall --on 2027-06-01", expected)
}

test "a late result withdraws just the sales that it was the test for" with scenarios {
  events = """
    2026-03-01 receive A 100kg as Registered
    2026-03-01 test A 95%
    2026-03-04 sell A 1kg to Coop
    2026-03-05 sell A 2kg to Coop
    2026-03-06 split A into A1 30kg
    2026-03-12 test A 93%
    2026-03-13 sell A 3kg to Coop
    2026-03-13 sell A1 4kg to Mill
    2026-03-20 test A 60% made 2026-03-05
    2026-03-25 test A 40%
    """

  expected = printed("""
    As of 2026-04-01
    LINE  DATE        BUYER  LOT    WEIGHT  SOLD AS     ACTION
    7     2026-03-05  Coop   A    2.000 kg  Registered  withdraw: tested 60% on 2026-03-05
    11    2026-03-13  Mill   A1   4.000 kg  Registered  withdraw: tested 60% on 2026-03-05
    """)

  expect_run(events, "recall --on 2026-04-01", expected)
}

test "an earlier day's recall leaves out a result that was logged after it" with scenarios {
  events = """
    2026-03-01 receive A 100kg as Registered
    2026-03-01 test A 95%
    2026-03-10 sell A 10kg to Coop
    2026-03-20 test A 60% made 2026-03-05
    """

  expected = CommandResult {
    stdout: "As of 2026-03-19\nNothing needs recalling.\n",
    stderr: "seedlot: events after 2026-03-19 are left out, starting at line 7\n",
  }

  expect_run(events, "recall --on 2026-03-19", expected)
}

test "a test that's too low and had expired too is reported as too low" with scenarios {
  events = """
    2026-03-01 receive A 100kg as Foundation
    2026-03-01 test A 82% made 2025-04-01

    # Blank lines and comments have line numbers too.
    2026-03-10 sell A 250g
    2026-03-20 inspect A as Certified
    """

  expected = printed("""
    As of 2026-04-01
    LINE  DATE        BUYER  LOT    WEIGHT  SOLD AS     ACTION
    8     2026-03-10  -      A    0.250 kg  Foundation  withdraw: tested 82% on 2025-04-01
    """)

  expect_run(events, "recall --on 2026-04-01", expected)
}

test "a notice clears one buyer's sales of one lot, until their standing changes" with scenarios {
  events = """
    2026-03-01 receive A 100kg as Foundation
    2026-03-01 receive B 100kg as Foundation
    2026-03-01 receive C 100kg as Registered
    2026-03-01 test A 95%
    2026-03-01 test B 95%
    2026-03-01 test C 95%
    2026-03-02 split A into A1 30kg
    2026-03-10 sell A 1kg to Coop
    2026-03-10 sell A 2kg to Coop
    2026-03-10 sell A 3kg to Mill
    2026-03-10 sell A 4kg
    2026-03-10 sell A1 5kg to Coop
    2026-03-10 sell B 6kg to Coop
    2026-03-10 sell C 7kg to Coop
    2026-03-15 inspect A as Registered
    2026-03-15 inspect B as Registered
    2026-03-15 test C 60% made 2026-03-05
    2026-03-16 notice A to Coop
    2026-03-16 notice A
    2026-03-16 notice B to Coop
    2026-03-16 notice C to Coop
    2026-03-20 inspect B as Certified
    2026-03-20 test C 91% made 2026-03-06
    """

  expected = printed("""
    As of 2026-04-01
    LINE  DATE        BUYER  LOT    WEIGHT  SOLD AS     ACTION
    13    2026-03-10  Mill   A    3.000 kg  Foundation  relabel as Registered
    15    2026-03-10  Coop   A1   5.000 kg  Foundation  relabel as Registered
    16    2026-03-10  Coop   B    6.000 kg  Foundation  relabel as Certified
    17    2026-03-10  Coop   C    7.000 kg  Registered  release as Registered
    """)

  expect_run(events, "recall --on 2026-04-01", expected)
}

test "a new reason for withdrawing needs no new notice" with scenarios {
  events = """
    2026-03-01 receive A 100kg as Registered
    2026-03-01 test A 95%
    2026-03-10 sell A 10kg to Coop
    2026-03-15 test A 60% made 2026-03-05
    2026-03-16 notice A to Coop
    2026-03-20 inspect A fail
    2026-03-21 notice A to Coop
    """

  expected = refused("line 10: no sale of A to Coop needs recalling")

  expect_run(events, "recall --on 2026-04-01", expected)
}
