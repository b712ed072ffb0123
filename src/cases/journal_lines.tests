// Which lines of a journal the command takes, and which it refuses.
import server/scenarios
import ../main { expect_run, printed, refused, sale_to_hillfarm }

test "a blend or a split that names a lot as #3 is refused, and doesn't lose it" with scenarios {
  events = """
    2026-01-05 receive A 100kg as Registered
    2026-01-05 receive B 100kg as Registered
    2026-01-05 receive 3 100kg as Certified
    2026-02-01 {each("blend M from A 10kg B 10kg #3 10kg", "split A into X 1g #3 1g")}
    """

  expected =
    refused("line 7: expected a # with a space on each side to start a comment, but found #3")

  expect_run(events, "lots --on 2026-04-01", expected)
}

test "a name may have a # inside it, and a comment may have any word" with scenarios {
  events = """
    #bins in the east shed
    2026-01-05 receive Bin#3 100kg as Registered # bin #3, door\u{a0}2
    2026-01-10\ttest Bin#3 95% #
    2026-03-10 sell Bin#3 50kg to Müller\r
    2026-04-01 inspect Bin#3 as Certified
    """

  expected = printed("""
    As of 2026-05-01
    LINE  DATE        BUYER   LOT       WEIGHT  SOLD AS     ACTION
    7     2026-03-10  Müller  Bin#3  50.000 kg  Registered  relabel as Certified
    """)

  expect_run(events, "recall --on 2026-05-01", expected)
}

test "an unseen character after a buyer's name is refused by its code" with scenarios {
  code = each("2028", "2029", "0085", "000B", "00A0", "200B", "200E")
  char = Char.of(u32(code.parse_digits(16) else panic("a code"))) else panic("a character")
  events = """
    {sale_to_hillfarm}{char}
    2026-06-01 return R1 20kg from Hillfarm into R1r
    """

  expected = refused("line 6: expected a visible character, a space or a tab, but found U+{code}")

  expect_run(events, "lots --on 2026-07-01", expected)
}

test "a notice doesn't pass over a sale whose buyer ends in a no-break space" with scenarios {
  events = """
    2026-01-05 receive R1 100kg as Registered
    2026-01-10 test R1 95%
    2026-03-10 sell R1 20kg to Hillfarm
    2026-03-11 sell R1 30kg to Hillfarm\u{a0}
    2026-04-01 inspect R1 fail
    2026-04-02 notice R1 to Hillfarm
    """

  expected = refused("line 7: expected a visible character, a space or a tab, but found U+00A0")

  expect_run(events, "recall --on 2026-05-01", expected)
}

test "a line that's out of date order is refused, even after the report's day" with scenarios {
  events = """
    2026-03-01 receive A 10kg as Registered
    2026-05-01 test A 95%
    2026-04-30 sell A 1kg to Coop
    """

  expected = refused("line 6: the record has already reached 2026-05-01")

  expect_run(events, "lots --on 2026-03-01", expected)
}
