// These tests run the real main on a simulated machine. This file has the helpers, and tries the
// example and the command line. The cases for each subject are in cases/.
import server/scenarios { CommandResult, run_command, write_file }

const barley: [u8] = embed "../examples/barley.txt"

const usual_ladder = """
  class Foundation rest-years 3 inspections 1 germination 80% test-months 12
  class Registered rest-years 2 inspections 1 germination 85% test-months 9
  class Certified rest-years 1 inspections 1 germination 85% test-months 9
  """

// Many journals open with these, which are then lines 4 to 6.
pub const sale_to_hillfarm = """
  2026-01-05 receive R1 100kg as Registered
  2026-01-10 test R1 95%
  2026-03-10 sell R1 50kg to Hillfarm
  """

// The machine starts with the example's journal, in the file `barley`.
fn with_tool(scene: fn()) {
  scenarios.run(main, autostart: false, files: [("barley", barley)], scene)
}

// Runs a command on a journal of these events. After the usual ladder, the first is on line 4.
pub fn expect_run(events: Str, command: Str, expected: CommandResult, ladder: Str = usual_ladder) {
  with_tool(() => {
    write_file("journal", "{ladder}\n{events}")
    expect run_command("journal {command}") == expected
  })
}

pub fn printed(report: Str) -> CommandResult { CommandResult { stdout: "{report}\n" } }

pub fn refused(message: Str) -> CommandResult {
  CommandResult { exit_code: 1, stderr: "seedlot: {message}\n" }
}

fn expect_report(command: Str, expected: Str) {
  with_tool(() => {
    expect run_command("barley {command} --on 2027-01-07")
      == CommandResult { stdout: "As of 2027-01-07\n{expected}\n" }
  })
}

test "the example's report for lots" with scenarios {
  expect_report(
    "lots",
    """
      LOT  CLASS            WEIGHT  STATE
      B1   Breeder        7.500 kg  in stock
      F1   Foundation   170.000 kg  in stock
      R1   Registered  2700.000 kg  in stock
      R2   Certified      0.000 kg  used up
      R2a  Certified    450.250 kg  in stock
      R3   Certified   1900.000 kg  in stock
      M1   Certified   1500.000 kg  in stock

      received      20.000 kg
      harvested   7960.250 kg
      planted     -252.500 kg
      sold       -1000.000 kg
      discarded      0.000 kg
      in stock    6727.750 kg
      """,
  )
}

test "the example's report for saleable" with scenarios {
  expect_report(
    "saleable",
    """
      LOT  CLASS            WEIGHT  LAST TEST          EXPIRY
      R1   Registered  2700.000 kg  93% on 2026-09-15  2027-06-15
      M1   Certified   1500.000 kg  90% on 2026-10-20  2027-07-20
      """,
  )
}

test "the example's report for plantable" with scenarios {
  expect_report(
    "plantable",
    """
      LOT  CLASS            WEIGHT  PRODUCES    LAST TEST
      B1   Breeder        7.500 kg  Foundation  97% on 2024-03-05
      F1   Foundation   170.000 kg  Registered  95% on 2024-09-10
      R1   Registered  2700.000 kg  Certified   93% on 2026-09-15
      """,
  )
}

test "the example's report for plantable --field Hill" with scenarios {
  expect_report(
    "plantable --field Hill",
    """
      LOT  CLASS            WEIGHT  PRODUCES   LAST TEST
      B1   Breeder        7.500 kg  Certified  97% on 2024-03-05
      F1   Foundation   170.000 kg  Certified  95% on 2024-09-10
      R1   Registered  2700.000 kg  Certified  93% on 2026-09-15
      """,
  )
}

test "the example's report for retest" with scenarios {
  expect_report(
    "retest",
    """
      LOT  CLASS            WEIGHT  LAST TEST          EXPIRY      WHY
      B1   Breeder        7.500 kg  97% on 2024-03-05  2026-03-05  its test has expired
      F1   Foundation   170.000 kg  95% on 2024-09-10  2025-09-10  its test has expired
      R2a  Certified    450.250 kg  -                  -           it hasn't been tested
      R3   Certified   1900.000 kg  81% on 2026-09-15  2027-06-15  its germination is too low
      """,
  )
}

test "the example's report for downgrades" with scenarios {
  expect_report(
    "downgrades",
    """
      R2   Registered to Certified: lowered by an inspection
             line 28: 2025-11-03 inspect R2 as Certified # off-types in the grow-out
      R2a  Registered to Certified: it comes from R2, which was lowered by an inspection
             line 28: 2025-11-03 inspect R2 as Certified # off-types in the grow-out
      R3   Registered to Certified: planted before the field had rested
             line 18: 2024-08-25 other-crop Creek
      M1   Registered to Certified: it comes from R2, which was lowered by an inspection
             line 28: 2025-11-03 inspect R2 as Certified # off-types in the grow-out
      M1   Registered to Certified: blended with R2
             line 35: 2026-10-01 blend M1 from R1 500kg R2 2000kg
      """,
  )
}

test "the reports name a field's earlier crop, missed inspections and a lost crop" with scenarios {
  with_tool(() => {
    write_file("poor", concat([
      barley,
      """
        2027-04-01 plant G in Hill from B1 1kg
        2027-05-01 abandon G
        2027-05-02 plant H in North from B1 1kg
        2027-09-01 harvest H 9kg
        """,
    ]))

    expect run_command("poor downgrades --on 2027-09-01").stdout.ends_with("""
      G    Foundation to Certified: planted too soon after R2, which is Certified
             line 26: 2025-08-19 harvest R2 2450.25kg
      H    Foundation to Registered: planted too soon after R1, which is Registered
             line 25: 2025-08-18 harvest R1 3200kg
      H    Foundation to uncertified: harvested with too few inspections
             line 41: 2027-09-01 harvest H 9kg

      """)

    expect run_command("poor lots --on 2027-09-01").stdout
      .contains("G    Certified       0.000 kg  abandoned\n")
  })
}

test "an earlier day's report says that it leaves events out" with scenarios {
  with_tool(() => {
    expect run_command("barley downgrades --on 2025-11-02") == CommandResult {
      stdout: "As of 2025-11-02\nNo lot has been downgraded.\n",
      stderr: "seedlot: events after 2025-11-02 are left out, starting at line 28\n",
    }

    expect run_command("barley lots --on 2025-05-01").stdout.contains("0.000 kg  growing in Hill")
  })
}

test "reports are for today unless a day is given" with scenarios {
  with_tool(() => {
    expect run_command("barley lots").stdout.starts_with("As of {time.date(Clock.now())}\n")
    expect run_command("barley saleable --on 9999-12-31")
      == CommandResult { stdout: "As of 9999-12-31\nNothing may be sold.\n" }
  })
}

test "a refusal exits with 1, and a bad command line or file with 2" with scenarios {
  with_tool(() => {
    write_file("late", concat([barley, "2027-07-20 sell M1 1kg\n"]))
    expect run_command("late lots --on 2027-01-07") == CommandResult {
      exit_code: 1,
      stderr: "seedlot: line 38: M1 can't be sold: its test has expired\n",
    }

    expect run_command("barley plantable --field Moon --on 2027-01-07")
      == CommandResult { exit_code: 1, stderr: "seedlot: there's no field Moon\n" }
    expect run_command("missing lots")
      == CommandResult { exit_code: 2, stderr: "seedlot: \"missing\": no such file or folder\n" }
    expect run_command("barley lots --on 2027-02-30").exit_code == 2
    expect run_command("barley").exit_code == 2
  })
}

test "a day that doesn't exist is refused by its option's name" with scenarios {
  expected = CommandResult {
    exit_code: 2,
    stderr: "seedlot: --on must be a date, such as 2026-01-02 (see --help)\n",
  }

  expect_run("2026-01-05 receive A 10kg as Registered", "lots --on 2026-02-30", expected)
}
