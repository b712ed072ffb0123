// What the command says may be planted, and of crops that are in the field.
import server/scenarios
import ../main { expect_run, printed, refused }

test "plantable shows each lot's last test, even one that's dead or has expired" with scenarios {
  events = """
    2026-01-05 receive A 100kg as Foundation
    2026-01-05 receive B 50kg as Registered
    2026-01-05 receive C 20kg as Registered
    2026-01-05 receive D 20kg as Certified
    2026-01-10 test A 95% made 2024-11-01
    2026-01-10 test B 0%
    2026-02-01 split B into B1 5kg
    """

  expected = printed("""
    As of 2026-04-01
    LOT  CLASS           WEIGHT  PRODUCES    LAST TEST
    A    Foundation  100.000 kg  Registered  95% on 2024-11-01
    B    Registered   45.000 kg  Certified   0% on 2026-01-10
    C    Registered   20.000 kg  Certified   -
    B1   Registered    5.000 kg  Certified   0% on 2026-01-10
    """)

  expect_run(events, "plantable --on 2026-04-01", expected)
}

test "another crop in a field limits what each lot would produce there" with scenarios {
  events = """
    2024-03-01 field North clear-since 2019-09-01
    2024-08-31 other-crop North
    2026-01-05 receive F 100kg as Foundation
    2026-01-05 receive R 50kg as Registered
    2026-01-05 receive C 20kg as Certified
    2026-01-10 test F 92%
    """

  expected = printed("""
    As of 2026-08-30
    LOT  CLASS           WEIGHT  PRODUCES   LAST TEST
    F    Foundation  100.000 kg  Certified  92% on 2026-01-10
    R    Registered   50.000 kg  Certified  -
    """)

  expect_run(events, "plantable --field North --on 2026-08-30", expected)
}

test "a growing crop holds its field, and neither it nor a lost one has any weight" with scenarios {
  events = """
    2026-03-01 field North clear-since 2019-09-01
    2026-03-01 receive F 100kg as Foundation
    2026-03-01 receive R 50kg as Registered
    2026-04-01 plant Lost in North from R 10kg
    2026-04-20 abandon Lost
    2026-04-25 plant G in North from F 12.5kg
    2026-05-01 discard F 250g
    """

  expected = printed("""
    As of 2026-06-01
    LOT   CLASS          WEIGHT  STATE
    F     Foundation  87.250 kg  in stock
    R     Registered  40.000 kg  in stock
    Lost  Certified    0.000 kg  abandoned
    G     Certified    0.000 kg  growing in North

    received   150.000 kg
    harvested    0.000 kg
    planted    -22.500 kg
    sold         0.000 kg
    discarded   -0.250 kg
    in stock   127.250 kg
    """)

  expect_run(events, "lots --on 2026-06-01", expected)
  expect_run(
    events,
    "plantable --field North --on 2026-06-01",
    refused("G is still growing in North"),
  )
}
