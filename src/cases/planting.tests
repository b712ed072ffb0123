// What the command says may be planted.
import server/scenarios
import ../main { expect_run, printed }

test "plantable shows each lot's last test, even one that's dead or has expired" with scenarios {
  events = """
    2026-01-05 receive A 100kg as Foundation
    2026-01-05 receive B 50kg as Registered
    2026-01-05 receive C 20kg as Registered
    2026-01-05 receive D 20kg as Certified
    2026-01-10 test A 95% made 2024-11-01
    2026-01-10 test B 0%
    2026-02-01 split B into B1 5kg
    """

  expected = printed("""
    As of 2026-04-01
    LOT  CLASS           WEIGHT  PRODUCES    LAST TEST
    A    Foundation  100.000 kg  Registered  95% on 2024-11-01
    B    Registered   45.000 kg  Certified   0% on 2026-01-10
    C    Registered   20.000 kg  Certified   -
    B1   Registered    5.000 kg  Certified   0% on 2026-01-10
    """)

  expect_run(events, "plantable --on 2026-04-01", expected)
}
