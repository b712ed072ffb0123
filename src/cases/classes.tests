// What the command says of each lot's class, and of the event behind each downgrade.
import server/scenarios
import ../main { expect_run, printed }

test "a finding on received seed lowers its piece and its crop" with scenarios {
  events = """
    2025-03-01 field North clear-since 2019-09-01
    2025-03-01 receive F1 100kg as Foundation
    2025-03-02 split F1 into F1a 40kg
    2025-04-10 plant R1 in North from F1 60kg
    2025-07-10 inspect R1 pass
    2025-08-20 harvest R1 1800kg
    2025-11-03 inspect F1 as Registered # notice from the supplier
    """

  expected = printed("""
    As of 2025-12-01
    F1   Foundation to Registered: lowered by an inspection
           line 10: 2025-11-03 inspect F1 as Registered # notice from the supplier
    F1a  Foundation to Registered: it comes from F1, which was lowered by an inspection
           line 10: 2025-11-03 inspect F1 as Registered # notice from the supplier
    R1   Registered to Certified: it comes from F1, which was lowered by an inspection
           line 10: 2025-11-03 inspect F1 as Registered # notice from the supplier
    """)

  expect_run(events, "downgrades --on 2025-12-01", expected)
}

test "a finding on a piece lowers its blend, and not its parent" with scenarios {
  events = """
    2026-03-01 receive A 100kg as Registered
    2026-03-01 receive B 50kg as Registered
    2026-03-02 split A into A1 30kg A2 20kg
    2026-03-03 blend M from A1 10kg B 10kg
    2026-03-04 inspect A1 fail
    2026-03-05 inspect A1 pass
    2026-03-05 inspect B as Foundation
    """

  expected = printed("""
    As of 2026-04-01
    LOT  CLASS           WEIGHT  STATE
    A    Registered   50.000 kg  in stock
    B    Registered   40.000 kg  in stock
    A1   uncertified  20.000 kg  in stock
    A2   Registered   20.000 kg  in stock
    M    uncertified  20.000 kg  in stock

    received   150.000 kg
    harvested    0.000 kg
    planted      0.000 kg
    sold         0.000 kg
    discarded    0.000 kg
    in stock   150.000 kg
    """)

  expect_run(events, "lots --on 2026-04-01", expected)
}

test "a blend's finding is listed after what it inherited and its ingredients" with scenarios {
  events = """
    2026-03-01 receive A 100kg as Foundation
    2026-03-01 receive B 100kg as Foundation
    2026-03-02 blend M from A 50kg B 50kg
    2026-03-03 split M into M1 25kg
    2026-03-04 inspect M as Registered
    2026-03-05 inspect A as Registered
    """

  expected = printed("""
    As of 2026-04-01
    A   Foundation to Registered: lowered by an inspection
          line 9: 2026-03-05 inspect A as Registered
    M   Foundation to Registered: it comes from A, which was lowered by an inspection
          line 9: 2026-03-05 inspect A as Registered
    M   Foundation to Registered: blended with A
          line 6: 2026-03-02 blend M from A 50kg B 50kg
    M   Foundation to Registered: lowered by an inspection
          line 8: 2026-03-04 inspect M as Registered
    M1  Foundation to Registered: it comes from M, which was lowered by an inspection
          line 8: 2026-03-04 inspect M as Registered
    """)

  expect_run(events, "downgrades --on 2026-04-01", expected)
}

test "an inspection that's pasted twice doesn't earn a class that needs two" with scenarios {
  ladder = """
    class Foundation rest-years 3 inspections 1 germination 80% test-months 12
    class Registered rest-years 2 inspections 2 germination 85% test-months 9
    class Certified rest-years 1 inspections 1 germination 85% test-months 9
    """

  events = """
    2026-03-01 field North clear-since 2019-09-01
    2026-03-01 field Creek clear-since 2019-09-01
    2026-03-01 field Hill clear-since 2019-09-01
    2026-03-01 receive F 100kg as Foundation
    2026-04-10 plant X in North from F 10kg
    2026-04-10 plant Y in Creek from F 10kg
    2026-04-10 plant Z in Hill from F 10kg
    2026-06-01 inspect X pass
    2026-06-01 inspect Y pass
    2026-06-01 inspect Z pass
    2026-06-01 inspect X pass
    2026-06-02 inspect Y pass
    2026-06-02 inspect Z pass
    2026-06-02 inspect Z fail
    2026-08-20 harvest X 300kg
    2026-08-20 harvest Y 300kg
    2026-08-20 harvest Z 300kg
    """

  expected = printed("""
    As of 2026-09-01
    X  Registered to Certified: harvested with too few inspections
         line 18: 2026-08-20 harvest X 300kg
    Z  Registered to uncertified: lowered by an inspection
         line 17: 2026-06-02 inspect Z fail
    """)

  expect_run(events, "downgrades --on 2026-09-01", expected, ladder)
}

test "a bag still names its crop's inspection after the crop before that fails" with scenarios {
  events = """
    2025-03-01 field North clear-since 2019-09-01
    2025-03-01 receive F 100kg as Foundation
    2025-04-10 plant X in North from F 10kg
    2025-07-10 inspect X pass
    2025-08-20 harvest X 300kg
    2026-04-10 plant C in North from F 10kg
    2026-07-10 inspect C fail
    2026-08-20 harvest C 300kg
    2026-09-01 split C into Bag 25kg
    2026-11-01 inspect X fail
    """

  expected = printed("""
    As of 2026-12-01
    X    Registered to uncertified: lowered by an inspection
           line 13: 2026-11-01 inspect X fail
    C    Registered to uncertified: planted too soon after X, which is uncertified
           line 8: 2025-08-20 harvest X 300kg
    C    Registered to uncertified: lowered by an inspection
           line 10: 2026-07-10 inspect C fail
    Bag  Registered to uncertified: it comes from C, which was lowered by an inspection
           line 10: 2026-07-10 inspect C fail
    """)

  expect_run(events, "downgrades --on 2026-12-01", expected)
}

test "a bag still names its seed's inspection after the crop before its own fails" with scenarios {
  events = """
    2025-03-01 field North clear-since 2019-09-01
    2025-03-01 receive F 100kg as Foundation
    2025-03-01 receive R 100kg as Registered
    2025-04-10 plant X in North from R 10kg
    2025-07-10 inspect X pass
    2025-08-20 harvest X 300kg
    2026-04-10 plant C in North from F 10kg
    2026-07-10 inspect C pass
    2026-08-20 harvest C 300kg
    2026-09-01 split C into Bag 25kg
    2026-10-01 inspect F fail
    2026-11-01 inspect X fail
    """

  expected = printed("""
    As of 2026-12-01
    F    Foundation to uncertified: lowered by an inspection
           line 14: 2026-10-01 inspect F fail
    X    Certified to uncertified: lowered by an inspection
           line 15: 2026-11-01 inspect X fail
    C    Registered to uncertified: it comes from F, which was lowered by an inspection
           line 14: 2026-10-01 inspect F fail
    C    Registered to uncertified: planted too soon after X, which is uncertified
           line 9: 2025-08-20 harvest X 300kg
    Bag  Registered to uncertified: it comes from F, which was lowered by an inspection
           line 14: 2026-10-01 inspect F fail
    """)

  expect_run(events, "downgrades --on 2026-12-01", expected)
}

test "a blend inherits its lowest ingredient's downgrade, and lists each lower ingredient"
    with scenarios {
  events = """
    2025-03-01 field North clear-since 2023-09-01
    2025-03-01 receive F 100kg as Foundation
    2025-03-01 receive R 50kg as Registered
    2025-04-10 plant G in North from F 10kg
    2025-07-10 inspect G pass
    2025-08-20 harvest G 300kg
    2025-09-01 blend M from F 5kg R 5kg G 5kg
    """

  expected = printed("""
    As of 2025-10-01
    G  Registered to Certified: planted before the field had rested
         line 4: 2025-03-01 field North clear-since 2023-09-01
    M  Registered to Certified: it comes from G, which was planted before the field had rested
         line 4: 2025-03-01 field North clear-since 2023-09-01
    M  Foundation to Registered: blended with R
    M  Foundation to Certified: blended with G
         line 10: 2025-09-01 blend M from F 5kg R 5kg G 5kg
    """)

  expect_run(events, "downgrades --on 2025-10-01", expected)
}

test "a blend whose lowest ingredients tie names the first listed, though it fell later"
    with scenarios {
  events = """
    2026-03-01 receive A 10kg as Registered
    2026-03-01 receive B 10kg as Registered
    2026-03-02 blend M from A 5kg B 5kg
    2026-03-10 inspect B fail
    2026-03-20 inspect A fail
    """

  expected = printed("""
    As of 2026-04-01
    A  Registered to uncertified: lowered by an inspection
         line 8: 2026-03-20 inspect A fail
    B  Registered to uncertified: lowered by an inspection
         line 7: 2026-03-10 inspect B fail
    M  Registered to uncertified: it comes from A, which was lowered by an inspection
         line 8: 2026-03-20 inspect A fail
    """)

  expect_run(events, "downgrades --on 2026-04-01", expected)
}
