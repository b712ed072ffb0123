// What the command says of germination tests: which one counts, for which lots and for how long.
import server/scenarios
import ../main { expect_run, printed, refused }

test "a test's life runs from the day that it was made" with scenarios {
  events = """
    2026-03-01 receive R1 100kg as Registered
    2026-03-01 receive R2 100kg as Registered
    2026-03-01 test R1 95% made 2025-09-15
    2026-03-01 test R2 95% made 2025-09-16
    2026-03-02 split R1 into R1a 25kg
    2026-06-14 sell R1 5kg
    """

  expected = printed("""
    As of 2026-06-15
    LOT  CLASS          WEIGHT  LAST TEST          EXPIRY      WHY
    R1   Registered  70.000 kg  95% on 2025-09-15  2026-06-15  its test has expired
    R1a  Registered  25.000 kg  95% on 2025-09-15  2026-06-15  its test has expired
    """)

  expect_run(events, "retest --on 2026-06-15", expected)
}

test "the test made last counts, or of two on one day the one logged later" with scenarios {
  events = """
    2026-03-01 receive A 10kg as Registered
    2026-03-01 receive B 10kg as Registered
    2026-03-01 receive C 10kg as Registered
    2026-03-02 split C into C1 4kg
    2026-03-10 test A 60%
    2026-03-10 test B 70%
    2026-03-20 test A 95% made 2026-03-09
    2026-03-20 test B 91% made 2026-03-10
    2026-03-20 test C1 88% made 2026-01-31
    """

  expected = printed("""
    As of 2026-04-01
    LOT  CLASS          WEIGHT  LAST TEST          EXPIRY
    B    Registered  10.000 kg  91% on 2026-03-10  2026-12-10
    C1   Registered   4.000 kg  88% on 2026-01-31  2026-10-31
    """)

  expect_run(events, "saleable --on 2026-04-01", expected)
}

test "a piece's test can't have been made before the harvest" with scenarios {
  events = """
    2025-03-01 field North clear-since 2019-09-01
    2025-03-01 receive F1 100kg as Foundation
    2025-04-10 plant R1 in North from F1 60kg
    2025-07-10 inspect R1 pass
    2025-08-20 harvest R1 1800kg
    2025-09-01 split R1 into R1a 300kg
    2025-09-10 test R1a 92% made 2025-08-20
    2025-09-10 test R1a 95% made 2025-08-19
    """

  expected = refused(
    "line 11: R1a can't have been tested before 2025-08-20, when its seed was harvested or blended"
  )

  expect_run(events, "lots --on 2025-12-01", expected)
}

test "a blend's test can't have been made before the blend" with scenarios {
  events = """
    2026-03-01 receive A 10kg as Registered
    2026-03-01 receive B 10kg as Registered
    2026-03-05 blend M from A 5kg B 5kg
    2026-03-20 test M 92% made 2026-03-05
    2026-03-20 test M 95% made 2026-03-04
    """

  expected = refused(
    "line 8: M can't have been tested before 2026-03-05, when its seed was harvested or blended"
  )

  expect_run(events, "lots --on 2026-04-01", expected)
}

test "a test can't have been made after its line's day" with scenarios {
  events = """
    2026-03-01 receive A 10kg as Registered
    2026-03-20 test A 92% made 2026-03-20
    2026-03-20 test A 95% made 2026-03-21
    """

  expected = refused("line 6: A can't have been tested on a date that's still to come")

  expect_run(events, "lots --on 2026-04-01", expected)
}

test "a test reaches the pieces that were split off after the day that it was made" with scenarios {
  events = """
    2026-03-01 receive A 100kg as Registered
    2026-03-01 receive B 10kg as Registered
    2026-03-05 split A into A1 10kg
    2026-03-06 split A into A2 20kg A3 5kg A4 5kg
    2026-03-07 split A2 into A2x 8kg
    2026-03-08 blend M from A2 2kg B 2kg
    2026-03-09 test A3 88% made 2026-03-06
    2026-03-09 test A4 50% made 2026-03-05
    2026-03-20 test A 94% made 2026-03-05
    2026-03-21 test A2x 90% made 2026-03-06
    """

  expected = printed("""
    As of 2026-04-01
    LOT  CLASS          WEIGHT  LAST TEST          EXPIRY
    A    Registered  60.000 kg  94% on 2026-03-05  2026-12-05
    A2   Registered  10.000 kg  94% on 2026-03-05  2026-12-05
    A3   Registered   5.000 kg  88% on 2026-03-06  2026-12-06
    A4   Registered   5.000 kg  94% on 2026-03-05  2026-12-05
    A2x  Registered   8.000 kg  90% on 2026-03-06  2026-12-06
    """)

  expect_run(events, "saleable --on 2026-04-01", expected)
}

test "a poor result that's logged late stops the sale of a piece's piece" with scenarios {
  events = """
    2026-03-01 receive A 100kg as Registered
    2026-03-01 test A 95%
    2026-03-10 split A into A1 30kg
    2026-03-11 split A1 into A1x 10kg
    2026-03-20 sell A1x 1kg to Coop
    2026-03-20 test A 40% made 2026-03-09
    2026-03-20 sell A1x 1kg to Coop
    """

  expected = refused("line 10: A1x can't be sold: its germination is too low")

  expect_run(events, "lots --on 2026-04-01", expected)
}

test "a test expires on the last day of a shorter month, and may just meet the minimum"
    with scenarios {
  events = """
    2026-05-01 receive F 10kg as Foundation
    2026-05-01 receive R 10kg as Registered
    2026-05-01 receive C 10kg as Certified
    2026-05-01 receive U 10kg as uncertified
    2026-05-31 test F 80%
    2026-05-31 test R 85%
    2026-06-01 test C 84%
    """

  expected = printed("""
    As of 2027-02-28
    LOT  CLASS          WEIGHT  LAST TEST          EXPIRY      WHY
    R    Registered  10.000 kg  85% on 2026-05-31  2027-02-28  its test has expired
    C    Certified   10.000 kg  84% on 2026-06-01  2027-03-01  its germination is too low
    """)

  expect_run(events, "retest --on 2027-02-28", expected)
}
