// What the command says of seed that a buyer returns.
import server/scenarios
import ../main { expect_run, printed, refused, sale_to_hillfarm }

test "a return is a new lot, and has its own row in the totals" with scenarios {
  events = """
    {sale_to_hillfarm}
    2026-06-01 return R1 20kg from Hillfarm into R1r
    """

  expected = printed("""
    As of 2026-07-01
    LOT  CLASS          WEIGHT  STATE
    R1   Registered  50.000 kg  in stock
    R1r  Registered  20.000 kg  in stock

    received   100.000 kg
    harvested    0.000 kg
    planted      0.000 kg
    sold       -50.000 kg
    returned    20.000 kg
    discarded    0.000 kg
    in stock    70.000 kg
    """)

  expect_run(events, "lots --on 2026-07-01", expected)
}

test "a lot that's used up can be returned, and so can returned seed" with scenarios {
  events = """
    {sale_to_hillfarm}
    2026-03-11 sell R1 30kg to Hillfarm
    2026-03-12 sell R1 20kg
    2026-06-01 return R1 60kg from Hillfarm into A
    2026-06-02 return R1 20kg from Hillfarm into B
    2026-06-02 return R1 250g into C
    2026-06-03 test A 90% made 2026-06-01
    2026-06-04 sell A 60kg to Coop
    2026-06-20 return A 10kg from Coop into D
    2026-06-21 discard B 5kg
    """

  expected = printed("""
    As of 2026-07-01
    LOT  CLASS          WEIGHT  STATE
    R1   Registered   0.000 kg  used up
    A    Registered   0.000 kg  used up
    B    Registered  15.000 kg  in stock
    C    Registered   0.250 kg  in stock
    D    Registered  10.000 kg  in stock

    received    100.000 kg
    harvested     0.000 kg
    planted       0.000 kg
    sold       -160.000 kg
    returned     90.250 kg
    discarded    -5.000 kg
    in stock     25.250 kg
    """)

  expect_run(events, "lots --on 2026-07-01", expected)
}

test "no test of a lot covers the seed that was returned from it" with scenarios {
  events = """
    {sale_to_hillfarm}
    2026-06-01 return R1 20kg from Hillfarm into R1r
    2026-06-05 test R1 96% made 2026-05-20
    2026-06-06 test R1 97%
    """

  expected = printed("""
    As of 2026-07-01
    LOT  CLASS          WEIGHT  LAST TEST  EXPIRY  WHY
    R1r  Registered  20.000 kg  -          -       it hasn't been tested
    """)

  expect_run(events, "retest --on 2026-07-01", expected)
}

test "returned seed can be split, tested and inspected without affecting its lot" with scenarios {
  events = """
    {sale_to_hillfarm}
    2026-06-01 return R1 20kg from Hillfarm into R1r
    2026-06-03 split R1r into P 5kg
    2026-06-10 test R1r 88% made 2026-06-02
    2026-06-11 inspect R1r as Certified
    """

  expected = printed("""
    As of 2026-07-01
    LOT  CLASS          WEIGHT  LAST TEST          EXPIRY
    R1   Registered  50.000 kg  95% on 2026-01-10  2026-10-10
    R1r  Certified   15.000 kg  88% on 2026-06-02  2027-03-02
    P    Certified    5.000 kg  88% on 2026-06-02  2027-03-02
    """)

  expect_run(events, "saleable --on 2026-07-01", expected)
}

test "a returned sale is recalled at its full weight, and its resale isn't" with scenarios {
  events = """
    {sale_to_hillfarm}
    2026-06-01 return R1 20kg from Hillfarm into R1r
    2026-06-02 test R1r 90%
    2026-06-03 sell R1r 15kg to Coop
    2026-06-10 test R1 60% made 2026-03-05
    """

  expected = printed("""
    As of 2026-07-01
    LINE  DATE        BUYER     LOT     WEIGHT  SOLD AS     ACTION
    6     2026-03-10  Hillfarm  R1   50.000 kg  Registered  withdraw: tested 60% on 2026-03-05
    """)

  expect_run(events, "recall --on 2026-07-01", expected)
}

test "a buyer's sales of a piece, and other buyers' sales, can't be returned" with scenarios {
  events = """
    2026-01-05 receive R1 100kg as Registered
    2026-01-10 test R1 95%
    2026-02-01 split R1 into R1a 10kg
    2026-03-10 sell R1 50kg to Hillfarm
    2026-03-10 sell R1a 10kg to Hillfarm
    2026-03-11 sell R1 10kg to Coop
    2026-03-12 sell R1 10kg
    2026-06-01 return R1 20kg from Hillfarm into A
    2026-06-02 return R1 30.001kg from Hillfarm into B
    """

  expected = refused("line 12: Hillfarm has only 30000 g of R1 to return")

  expect_run(events, "lots --on 2026-07-01", expected)
}

test "returned seed can't be sold on its old lot's test" with scenarios {
  events = """
    {sale_to_hillfarm}
    2026-06-01 return R1 20kg from Hillfarm into R1r
    2026-06-02 sell R1 5kg to Coop
    2026-06-02 sell R1r 5kg to Coop
    """

  expected = refused("line 9: R1r can't be sold: it hasn't been tested")

  expect_run(events, "lots --on 2026-07-01", expected)
}

test "a piece of returned seed can't have been tested before the return" with scenarios {
  events = """
    {sale_to_hillfarm}
    2026-06-01 return R1 20kg from Hillfarm into R1r
    2026-06-03 split R1r into P 5kg
    2026-06-10 test P 92% made 2026-05-31
    """

  expected =
    refused("line 9: P can't have been tested before 2026-06-01, when its seed was returned")

  expect_run(events, "lots --on 2026-07-01", expected)
}

test "returned seed inherits its lot's downgrade, whenever it came back" with scenarios {
  events = """
    {sale_to_hillfarm}
    2026-06-01 return R1 20kg from Hillfarm into A
    2026-06-02 test A 90%
    2026-06-03 sell A 15kg to Coop
    2026-06-10 inspect R1 as Certified
    2026-06-11 return R1 30kg from Hillfarm into B
    """

  expected = printed("""
    As of 2026-07-01
    R1  Registered to Certified: lowered by an inspection
          line 10: 2026-06-10 inspect R1 as Certified
    A   Registered to Certified: it comes from R1, which was lowered by an inspection
          line 10: 2026-06-10 inspect R1 as Certified
    B   Registered to Certified: it comes from R1, which was lowered by an inspection
          line 10: 2026-06-10 inspect R1 as Certified
    """)

  expect_run(events, "downgrades --on 2026-07-01", expected)
}

test "a finding on a lot reaches the buyers of its returned seed" with scenarios {
  events = """
    {sale_to_hillfarm}
    2026-06-01 return R1 20kg from Hillfarm into A
    2026-06-02 test A 90%
    2026-06-03 sell A 15kg to Coop
    2026-06-10 inspect R1 as Certified
    2026-06-11 return R1 30kg from Hillfarm into B
    """

  expected = printed("""
    As of 2026-07-01
    LINE  DATE        BUYER     LOT     WEIGHT  SOLD AS     ACTION
    6     2026-03-10  Hillfarm  R1   50.000 kg  Registered  relabel as Certified
    9     2026-06-03  Coop      A    15.000 kg  Registered  relabel as Certified
    """)

  expect_run(events, "recall --on 2026-07-01", expected)
}
