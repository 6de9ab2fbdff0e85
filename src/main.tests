// These tests run the real main on a simulated machine.
import server/scenarios { CommandResult, run_command }
import ./case_text {
  CaseText, Record, absent, crew, false_name, line, measurement, not_received, payment, pond_text,
  present, refund, same_person, soil, worker,
}
import ./samples { pond_json }

const pond_statement: Str = embed "../examples/pond.txt"

const chandras_slip: Str = """
  Wages as corrected on 2026-06-27

  WORKER W3 Chandra
  Crew   Days     Wage    Paid  Refunded  Arrears  Compensation  To pay  To recover
  north     2  1200.00  600.00      0.00   600.00         30.00  630.00        0.00
  south     1   250.00  330.00      0.00     0.00          0.00    0.00       80.00
  Total     3  1450.00  930.00      0.00   600.00         30.00  630.00       80.00

  """

fn with_tool(scene: fn()) { scenarios.run(main, autostart: false, files: [], scene) }

fn run_on(case: CaseText, options: Str = "") -> CommandResult {
  run_command(options, input: case.json)
}

fn refused(message: Str) -> CommandResult {
  CommandResult { exit_code: 1, stderr: "remeasure: {message}\n" }
}

// The pond, with these records added.
fn pond_and(records: [Record]) -> CaseText { pond_text().plus(records) }

// The pond with two more ids, W6 and W7. Devi is W4, but her last day is under W6.
fn split_days() -> CaseText {
  pond_and([worker("W6", "Devi K"), worker("W7", "Chandru")])
    .replacing(line("south", "W4", "2026-03-04"), [line("south", "W6", "2026-03-04")])
}

// The pond with the same two ids. Devi's last day and 330 of her 990 are under W6.
fn split_days_and_pay() -> CaseText {
  pond_and([worker("W6", "Devi K"), worker("W7", "Chandru")])
    .replacing(line("south", "W4", "2026-03-04"), [line("south", "W6", "2026-03-04")])
    .replacing(payment("south", "W4", `"wages": 990`), [
      payment("south", "W4", `"wages": 660`),
      payment("south", "W6", `"wages": 330`),
    ])
}

// The pond with 5,000 of compensation recorded for Devi, who was due none.
fn compensated_pond() -> CaseText {
  pond_text().replacing(payment("south", "W4", `"wages": 990`), [
    payment("south", "W4", `"wages": 990, "compensation": 5000`),
  ])
}

// ---- Reading a case, and printing its statement

test "the pond's statement is printed, from a file or from standard input" with scenarios {
  with_tool(() => {
    scenarios.write_file("pond.json", pond_json)
    expect run_command("pond.json") == CommandResult { stdout: pond_statement }
    expect run_on(pond_text()) == CommandResult { stdout: pond_statement }
  })
}

test "a file that can't be read exits with 2" with scenarios {
  with_tool(() => {
    expect run_command("x")
      == CommandResult { exit_code: 2, stderr: "remeasure: \"x\": no such file or folder\n" }
  })
}

test "an unknown option exits with 2" with scenarios {
  with_tool(() => {
    expect run_command("--x")
      == CommandResult { exit_code: 2, stderr: "remeasure: unknown option --x (see --help)\n" }
  })
}

test "a case that's empty or cut short is refused at its last line" with scenarios {
  with_tool(() => {
    expect run_on(CaseText { json: "" }) == refused("line 1: must be JSON, but is empty")
    expect run_on(CaseText { json: "\{\n" }) == refused("line 2: must be JSON, but ends too soon")
  })
}

test "a damaged case is refused or recalculated, and never panics" (position: u16, new_byte: u8?) {
  var source = copy pond_json
  index = Int(position) % source.size
  if new_byte is some(byte) { source[index] = byte } else { source.truncate(index) }
  _ = remeasure.render(Statement(Case.from_json(source))) catch _ { "" }
}

test "an invisible mark in an id is shown in every table" with scenarios {
  with_tool(() => {
    for mark in [`\u200e`, `\u200f`, `\u061c`] {
      source = pond_text().rewording("W4", "W4{mark}")
      expect run_on(source)
        == CommandResult { stdout: pond_statement.replace("W4 Devi ", "W4\u{FFFD} Devi") }
      expect run_on(source, "--by-worker").stdout
        == run_on(pond_text(), "--by-worker").stdout.replace("W4 Devi ", "W4\u{FFFD} Devi")
    }
  })
}

test "a crew with no pits is topped up, and one with nobody earns nothing" with scenarios {
  with_tool(() => {
    run = run_on(pond_and([
      crew("east", "2026-03-05", "2026-03-06"),
      crew("west", "2026-03-05", "2026-03-06"),
      line("east", "W1", "2026-03-05"),
      line("east", "W1", "2026-03-06", "half"),
    ]))
    sections = """
      CREW east, 2026-03-05 to 2026-03-06
      Earnings: 0.00
      Worker   Days  Share  Top-up    Wage  Paid
      W1 Asha   1.5   0.00  375.00  375.00  0.00

      CREW west, 2026-03-05 to 2026-03-06
      Earnings: none, as no genuine worker attended
      """
    last_arrears = """
      W1 Asha     east          98   375.00         18.38   393.38
      Total                         2775.00        138.38  2913.38
      """
    expected = pond_statement
      .replace("ARREARS TO PAY", "{sections}\n\nARREARS TO PAY")
      .replace("Total                         2400.00        120.00  2520.00", last_arrears)
    expect run == CommandResult { stdout: expected }
  })
}

// ---- Refusals in general

test "a case that's refused prints only the reason" with scenarios {
  with_tool(() => {
    negative = payment("south", "W5", `"wages": -660`)
    expect run_on(pond_text().replacing(payment("south", "W5", `"wages": 660`), [negative]))
      == refused(`line 51: "payments[6].wages": can't be negative`)
    expect run_on(pond_text().replacing(soil("P1", "hard"), [soil("P1", "rock")]))
      == refused("the schedule has no rate for pit P1's soil, rock")
    too_deep = measurement("P2", [`"depth": 1000000000`])
    expect run_on(pond_text().replacing(measurement("P2", [`"depth": 0.8`]), [too_deep]))
      == refused("the figures are too large to calculate exactly")
    expect run_on(pond_and([present("south", "W1", "2026-03-04", "half")])) == refused("""
      these workers have more than one day on a date, so a finding must correct each:
        worker W1 on 2026-03-04, in crew north and crew south
      """)
  })
}

test "a case that's refused is refused with either option, whatever the id" with scenarios {
  with_tool(() => {
    // The arrears fit in 64 bits and so does the compensation, but not the two together.
    too_large = pond_text()
      .rewording(`"minimum_daily_wage": 250`, `"minimum_daily_wage": 4000000000000000`)
      .rewording(`"compensation_percent_per_day": 0.05`, `"compensation_percent_per_day": 100`)
      .rewording(`"as_of": "2026-06-27"`, `"as_of": "2026-03-20"`)
    for options in ["", "--by-worker", "--worker W9", "--worker W7"] {
      expect run_on(too_large, options) == refused("the figures are too large to calculate exactly")
      expect run_on(pond_and([refund("south", "W7", "1")]), options)
        == refused("worker W7 isn't in the list of workers")
    }
  })
}

test "an id or a soil type can't add a line to a refusal, or hide the rest of it" with scenarios {
  with_tool(() => {
    expect run_on(pond_text().replacing(false_name("W9"), [false_name(`W8\n  worker W1`)]))
      == refused("worker W8\u{FFFD}  worker W1 isn't in the list of workers")
    expect run_on(pond_text().replacing(soil("P1", "hard"), [soil("P1", `\u001b[8mrock`)]))
      == refused("the schedule has no rate for pit P1's soil, \u{FFFD}[8mrock")
  })
}

test "of several faults, the first that's checked is given, in any order of entry" with scenarios {
  with_tool(() => {
    faults: List<(List<Record>, Text)> = [
      ([refund("south", "W8", "1")], "worker W8 isn't in the list of workers"),
      (
        [absent("north", "W4", "2026-03-04")],
        "worker W4 is found absent in crew north on 2026-03-04, but has no line to strike",
      ),
      (
        [false_name("W2", "south")],
        "worker W2 is found false, but has no attendance or payment in crew south",
      ),
      (
        [same_person("W6", "W7"), same_person("W7", "W4")],
        "an id is joined to worker W7, which is itself joined to another id",
      ),
      ([soil("P2", "rock")], "the schedule has no rate for pit P2's soil, rock"),
      (
        [same_person("W1", "W9")],
        "worker W1 has days or pay in crew north, but is joined to worker W9, whose name is false there",
      ),
      (
        [line("north", "W5", "2026-03-02")],
        """
          these workers have more than one day on a date, so a finding must correct each:
            worker W5 on 2026-03-02, in crew south and crew north
          """,
      ),
      (
        [not_received("south", "W4", `"wages": 991`)],
        "a finding says that someone else drew more than crew south paid to worker W4 on 2026-03-16",
      ),
      (
        [refund("south", "W3", "331")],
        "by 2026-04-08, worker W3 has refunded more than the wages that crew south had paid them",
      ),
    ]
    listed = pond_and([worker("W6", "Devi K"), worker("W7", "Chandru")])
    for at, (_, reason) in faults {
      records = faults[at..].flat_map(fault => fault.0)
      expect run_on(listed.plus(records)) == refused(reason)
      expect run_on(listed.plus(records.reversed())) == refused(reason)
    }
  })
}

// ---- Pits

test "a measurement with no dimension is refused" with scenarios {
  with_tool(() => {
    for empty in [measurement("P1", []), measurement("P1", [`"depth": null`])] {
      expect run_on(pond_and([empty]))
        == refused("a measurement of pit P1 gives no length, width or depth")
    }

    with_null = measurement("P2", [`"depth": 0.8`, `"width": null`])
    expect run_on(pond_text().replacing(measurement("P2", [`"depth": 0.8`]), [with_null]))
      == CommandResult { stdout: pond_statement }
  })
}

// ---- Attendance and false names

test "a day after the work ended can be struck out, by an absence or a false name" with scenarios {
  with_tool(() => {
    source = pond_and([
      line("north", "W1", "2026-03-05"),
      line("north", "W9", "2026-03-05"),
      absent("north", "W1", "2026-03-05"),
    ])
    expect run_on(source) == CommandResult { stdout: pond_statement }
  })
}

test "such a day is refused if it's left in, and so is an absence with no line" with scenarios {
  with_tool(() => {
    refusal = refused("worker W1 is marked on 2026-03-05, which isn't one of crew north's days")
    expect run_on(pond_and([line("north", "W1", "2026-03-05")])) == refusal
    expect run_on(pond_and([absent("north", "W1", "2026-03-05")])) == refusal
  })
}

test "an absence has to name the id and crew that its line is under" with scenarios {
  with_tool(() => {
    joined = split_days_and_pay().plus([same_person("W6", "W4")])
    expect run_on(joined.plus([absent("south", "W4", "2026-03-04")]))
      == refused("worker W4 is found absent in crew south on 2026-03-04, but has no line to strike")
    expect run_on(pond_and([absent("north", "W4", "2026-03-04")]))
      == refused("worker W4 is found absent in crew north on 2026-03-04, but has no line to strike")

    printed = run_on(joined.plus([absent("south", "W6", "2026-03-04")])).stdout
    expect printed.contains("\nW4 Devi        2  576.00    0.00  576.00  990.00\n")
    expect printed.contains("\nW4 Devi     south  414.00\n")
  })
}

test "an absence can strike an earlier finding, but a later one doesn't excuse it" with scenarios {
  with_tool(() => {
    absence = absent("south", "W5", "2026-03-04")
    printed = run_on(pond_and([absence])).stdout
    expect printed.contains("\nW5 Eshwar      2  528.00    0.00  528.00  660.00\n")
    expect printed.contains("\nW5 Eshwar   south  132.00\n")
    expect run_on(pond_text().plus_first(absence))
      == refused("worker W5 is found absent in crew south on 2026-03-04, but has no line to strike")
  })
}

test "a false name has to have a record of its own, in the crew that it gives" with scenarios {
  with_tool(() => {
    expect run_on(pond_and([false_name("W4", "north")]))
      == refused("worker W4 is found false, but has no attendance or payment in crew north")

    alone = pond_and([worker("W6", "Devi K"), false_name("W6")])
    for source in [alone, alone.plus([same_person("W6", "W4")])] {
      expect run_on(source)
        == refused("worker W6 is found false, but has no attendance or payment in any crew")
    }
  })
}

test "a double day's refusal gives the id that a finding has to name" with scenarios {
  with_tool(() => {
    source = split_days_and_pay()
      .plus([same_person("W6", "W4")])
      .plus_first(line("north", "W6", "2026-03-03"))
    expect run_on(source) == refused("""
      these workers have more than one day on a date, so a finding must correct each:
        worker W4 on 2026-03-03, in crew north (as W6) and crew south
      """)

    expect run_on(source.plus([absent("north", "W6", "2026-03-03")]))
      == CommandResult { stdout: pond_statement }
  })
}

// ---- Payments

test "a payment is refused before its crew's first day, and accepted on it" with scenarios {
  with_tool(() => {
    ashas = payment("north", "W1", `"wages": 900`)
    for date in ["2025-06-16", "2026-03-01"] {
      expect run_on(pond_text().replacing(ashas, [payment("north", "W1", `"wages": 900`, date)]))
        == refused("the payment to worker W1 on {date} is before crew north's first day")
    }

    on_first_day = payment("north", "W1", `"wages": 900`, "2026-03-02")
    expect run_on(pond_text().replacing(ashas, [on_first_day]))
      == CommandResult { stdout: pond_statement }
  })
}

test "compensation that was paid gets a last column in its crew, and no more" with scenarios {
  with_tool(() => {
    source = compensated_pond()
    expected = pond_statement
      .replace("Wage    Paid\nW3", "Wage    Paid  Compensation paid\nW3")
      .replace("250.00  330.00\n", "250.00  330.00               0.00\n")
      .replace("750.00  990.00\n", "750.00  990.00            5000.00\n")
      .replace("625.00  660.00\n", "625.00  660.00               0.00\n")
    expect run_on(source) == CommandResult { stdout: expected }
    for options in ["--by-worker", "--worker W4"] {
      expect run_on(source, options) == run_on(pond_text(), options)
    }

    expect run_on(source.plus([refund("south", "W4", "240")])).stdout.contains("""
      Worker      Days   Share  Top-up    Wage    Paid  Refunded  Compensation paid
      W3 Chandra     1  243.69    6.31  250.00  330.00      0.00               0.00
      W4 Devi        3  731.08   18.92  750.00  990.00    240.00            5000.00
      """)
  })
}

test "a leap day is a late day like any other" with scenarios {
  with_tool(() => {
    source = pond_text()
      .rewording("2026-03-", "2028-02-")
      .rewording(`"as_of": "2026-06-27"`, `"as_of": "2028-03-01"`)
    expect run_on(source).stdout.contains("""
      Worker      Crew   Days late  Arrears  Compensation    Total
      W1 Asha     north         11   900.00          4.95   904.95
      W2 Bhanu    north         11   900.00          4.95   904.95
      W3 Chandra  north         11   600.00          3.30   603.30
      Total                         2400.00         13.20  2413.20
      """)
  })
}

// ---- Pay that someone else drew

test "a worker doesn't repay what someone else drew for her padded day" with scenarios {
  with_tool(() => {
    run = run_on(pond_and([
      absent("south", "W4", "2026-03-04"),
      not_received("south", "W4", `"wages": 330`),
    ]))
    expect run.stderr == "" and run.exit_code == 0
    expect run.stdout.cut_text("Earnings: 1584.00\n").1 == """
      Worker      Days   Share  Top-up    Wage    Paid
      W3 Chandra     1  288.00    0.00  288.00  330.00
      W4 Devi        2  576.00    0.00  576.00  660.00
      W5 Eshwar    2.5  720.00    0.00  720.00  660.00

      ARREARS TO PAY
      Worker      Crew   Days late  Arrears  Compensation    Total
      W1 Asha     north        100   900.00         45.00   945.00
      W2 Bhanu    north        100   900.00         45.00   945.00
      W3 Chandra  north        100   600.00         30.00   630.00
      W5 Eshwar   south        100    60.00          3.00    63.00
      Total                         2460.00        123.00  2583.00

      TO RECOVER FROM WORKERS WHO WERE OVERPAID
      Worker      Crew   Amount
      W3 Chandra  south   42.00
      W4 Devi     south   84.00
      Total              126.00

      TO RECOVER FROM WHOEVER DREW PAY IN A FALSE NAME, AND NOT FROM THE WORKERS
      Name used  Crew   Paid on      Amount
      W9 Gopal   north  2026-03-16   900.00
      W4 Devi    south  2026-03-16   330.00
      Total                         1230.00

      """
  })
}

test "wages that someone else drew are still owed, with compensation" with scenarios {
  with_tool(() => {
    run = run_on(pond_and([not_received("north", "W1", `"wages": 900`)]))
    expect run.stderr == "" and run.exit_code == 0
    expect run.stdout.contains("\nW1 Asha        3  1800.00    0.00  1800.00    0.00\n")
    expect run.stdout.cut_text("ARREARS TO PAY\n").1 == """
      Worker      Crew   Days late  Arrears  Compensation    Total
      W1 Asha     north        100  1800.00         90.00  1890.00
      W2 Bhanu    north        100   900.00         45.00   945.00
      W3 Chandra  north        100   600.00         30.00   630.00
      Total                         3300.00        165.00  3465.00

      TO RECOVER FROM WORKERS WHO WERE OVERPAID
      Worker      Crew   Amount
      W3 Chandra  south   80.00
      W4 Devi     south  240.00
      W5 Eshwar   south   35.00
      Total              355.00

      TO RECOVER FROM WHOEVER DREW PAY IN A FALSE NAME, AND NOT FROM THE WORKERS
      Name used  Crew   Paid on      Amount
      W9 Gopal   north  2026-03-16   900.00
      W1 Asha    north  2026-03-16   900.00
      Total                         1800.00

      """
  })
}

test "compensation that someone else drew is on the false names' list instead" with scenarios {
  with_tool(() => {
    most = not_received("south", "W4", `"wages": 0, "compensation": 4000`)
    printed = run_on(compensated_pond().plus([most])).stdout
    expect printed.contains(
      "\nW4 Devi        3  731.08   18.92  750.00  990.00            1000.00\n"
    )
    expect printed.ends_with("\nTotal                         4900.00\n")

    whole = not_received("south", "W4", `"wages": 0, "compensation": 5000`)
    all = run_on(compensated_pond().plus([whole])).stdout
    expect all.cut_text("WHOEVER").0 == pond_statement.cut_text("WHOEVER").0
    expect all.ends_with("\nTotal                         5900.00\n")
  })
}

test "pay not received adds no row once it's withdrawn, or if the name is false" with scenarios {
  with_tool(() => {
    source = pond_and([
      not_received("north", "W1", `"wages": 900`),
      not_received("north", "W1", `"wages": 0`),
      not_received("north", "W9", `"wages": 300`),
    ])
    expect run_on(source) == CommandResult { stdout: pond_statement }
  })
}

test "pay not received is refused unless that much was recorded on its date" with scenarios {
  with_tool(() => {
    for amounts in [`"wages": 900.01`, `"wages": 0, "compensation": 0.01`] {
      expect run_on(pond_and([not_received("north", "W1", amounts)])) == refused(
        "a finding says that someone else drew more than crew north paid to worker W1 on 2026-03-16"
      )
    }

    expect run_on(pond_and([not_received("north", "W1", `"wages": 900`, "2026-03-17")]))
      == refused("crew north has no payment to worker W1 on 2026-03-17 for a finding to correct")
  })
}

// ---- Refunds

test "an empty list of refunds changes nothing" with scenarios {
  with_tool(() => {
    expect run_on(pond_text().plus_list("refunds")) == CommandResult { stdout: pond_statement }
  })
}

test "workers' refunds get a column in their crew, and lower what's to recover" with scenarios {
  with_tool(() => {
    run = run_on(pond_and([refund("south", "W4", "240"), refund("south", "W3", "50")]))
    expected = pond_statement
      .replace("Wage    Paid\nW3", "Wage    Paid  Refunded\nW3")
      .replace("250.00  330.00\n", "250.00  330.00     50.00\n")
      .replace("750.00  990.00\n", "750.00  990.00    240.00\n")
      .replace("625.00  660.00\n", "625.00  660.00      0.00\n")
      .replace("south   80.00\nW4 Devi     south  240.00\n", "south   30.00\n")
      .replace("Total              355.00", "Total               65.00")
    expect run == CommandResult { stdout: expected }
  })
}

test "a refund is owed back if a later meeting raises the wage" with scenarios {
  with_tool(() => {
    source = pond_and([measurement("P2", [`"depth": 1.2`])])
    printed = run_on(source.plus([refund("south", "W4", "240")])).stdout
    expect printed.contains("\nW4 Devi        3  1096.61    0.00  1096.61  990.00    240.00\n")
    expect printed.contains("""
      W3 Chandra  south        100    35.54          1.78    37.32
      W4 Devi     south              346.61         14.93   361.54
      W5 Eshwar   south        100   253.85         12.69   266.54
      Total                         3036.00        149.40  3185.40

      TO RECOVER FROM WORKERS WHO WERE OVERPAID
      None
      """)
  })
}

test "a refund of pay that was never received is owed back on top of the wage" with scenarios {
  with_tool(() => {
    source = pond_and([not_received("south", "W4", `"wages": 990`)])
    printed = run_on(source.plus([refund("south", "W4", "240")])).stdout
    expect printed.contains("\nW4 Devi        3  731.08   18.92  750.00    0.00    240.00\n")
    expect printed.contains("\nW4 Devi     south              990.00         47.10  1037.10\n")
    expect printed.ends_with("""
      W9 Gopal   north  2026-03-16   900.00
      W4 Devi    south  2026-03-16   990.00
      Total                         1890.00

      """)
  })
}

test "all of a payment can be given back on its own date" with scenarios {
  with_tool(() => {
    printed = run_on(pond_and([refund("south", "W4", "990", "2026-03-16")])).stdout
    expect printed.contains("\nW4 Devi     south              750.00         37.50   787.50\n")
  })
}

test "drawers' refunds are negative rows, and change nothing else" with scenarios {
  with_tool(() => {
    source = pond_and([not_received("south", "W4", `"wages": 330`)])
    refunds = [
      refund("south", "W4", "330", from: "drawer"),
      refund("north", "W9", "400", from: "drawer"),
    ]
    printed = run_on(source.plus(refunds)).stdout
    (before, list) = printed.cut_text("AND NOT FROM THE WORKERS\n")
    expect before == run_on(source).stdout.cut_text("AND NOT FROM THE WORKERS\n").0
    expect before.contains("\nW4 Devi     south        100    90.00          4.50    94.50\n")
    expect not printed.contains("Refunded")
    expect list == """
      Name used  Crew   Paid on      Amount
      W9 Gopal   north  2026-03-16   900.00
      W9 Gopal   north  2026-04-08  -400.00
      W4 Devi    south  2026-03-16   330.00
      W4 Devi    south  2026-04-08  -330.00
      Total                          500.00

      """
  })
}

test "a refund is refused if it's too much, too early, too late or for nothing" with scenarios {
  with_tool(() => {
    too_much = "worker W4 has refunded more than the wages that crew south had paid them"
    expect run_on(pond_and([
      refund("south", "W4", "240"),
      refund("south", "W4", "750.01", "2026-04-09"),
    ])) == refused("by 2026-04-09, {too_much}")
    expect run_on(pond_and([refund("south", "W4", "240", "2026-03-15")]))
      == refused("by 2026-03-15, {too_much}")
    expect run_on(pond_and([refund("south", "W4", "240", "2026-06-28")]))
      == refused("the refund for worker W4 on 2026-06-28 is after the date of the statement")
    expect run_on(pond_and([refund("south", "W4", "0")]))
      == refused("the refund for worker W4 on 2026-04-08 has an amount of 0")
  })
}

test "a false name can't refund, and a drawer can't refund more than was drawn" with scenarios {
  with_tool(() => {
    expect run_on(pond_and([refund("north", "W9", "400", from: "worker")]))
      == refused("the refund on 2026-04-08 is from worker W9, whose name is false in crew north")

    too_much = "by 2026-04-08, drawers have refunded more than they had drawn"
    expect run_on(pond_and([refund("north", "W9", "900.01", from: "drawer")]))
      == refused("{too_much} as worker W9 in crew north")
    expect run_on(pond_and([refund("south", "W4", "240", from: "drawer")]))
      == refused("{too_much} as worker W4 in crew south")
  })
}

test "a later finding can put a drawer's refund over its limit, until it's lowered" with scenarios {
  with_tool(() => {
    drawers = refund("south", "W4", "330", from: "drawer")
    first = pond_and([not_received("south", "W4", `"wages": 330`), drawers])
    expect run_on(first) is CommandResult { exit_code: 0, stderr: "", .. }

    later = first.plus([not_received("south", "W4", `"wages": 300`)])
    expect run_on(later) == refused(
      "by 2026-04-08, drawers have refunded more than they had drawn as worker W4 in crew south"
    )

    run = run_on(later.replacing(drawers, [refund("south", "W4", "300", from: "drawer")]))
    expect run.stderr == "" and run.exit_code == 0
    expect run.stdout.contains("\nW4 Devi        3  731.08   18.92  750.00  690.00\n")
    expect run.stdout.contains("\nW4 Devi     south        100    60.00          3.00    63.00\n")
    expect run.stdout.ends_with("\nTotal                          900.00\n")
  })
}

// ---- Joined ids

test "a day under a second id counts under the first, once they're joined" with scenarios {
  with_tool(() => {
    apart = run_on(split_days()).stdout
    expect apart.contains("\nW4 Devi     south  490.00\n")
    expect apart.contains("\nW6 Devi K   south        100   250.00         12.50   262.50\n")
    expect run_on(split_days().plus([same_person("W6", "W4")]))
      == CommandResult { stdout: pond_statement }
  })
}

test "an id with no records can be joined, which only gives it the other's slip" with scenarios {
  with_tool(() => {
    source = pond_and([worker("W6", "Devi K"), same_person("W6", "W4")])
    expect run_on(source) == CommandResult { stdout: pond_statement }
    devis_slip = run_on(pond_text(), "--worker W4").stdout
    expect run_on(source, "--worker W6") == CommandResult { stdout: devis_slip }
  })
}

test "a later same_person finding replaces an earlier one" with scenarios {
  with_tool(() => {
    expect run_on(split_days().plus([same_person("W6", "W7"), same_person("W6", "W4")]))
      == CommandResult { stdout: pond_statement }
  })
}

test "a person is shown under same_as, even if their pay is under the other id" with scenarios {
  with_tool(() => {
    printed = run_on(split_days().plus([same_person("W4", "W6")])).stdout
    expect not printed.contains("W4")
    expect printed.contains("\nW6 Devi K   south  240.00\n")
    expect printed.contains("""
      Worker      Days   Share  Top-up    Wage    Paid
      W3 Chandra     1  243.69    6.31  250.00  330.00
      W5 Eshwar    2.5  609.23   15.77  625.00  660.00
      W6 Devi K      3  731.08   18.92  750.00  990.00

      ARREARS
      """)
  })
}

test "a refund under one id is set against the pay under both" with scenarios {
  with_tool(() => {
    source = split_days_and_pay().plus([same_person("W6", "W4")])
    printed = run_on(source.plus([refund("south", "W6", "400")])).stdout
    expect printed.contains("\nW4 Devi        3  731.08   18.92  750.00  990.00    400.00\n")
    expect printed.contains("\nW4 Devi     south              160.00          6.40   166.40\n")
    expect run_on(source.plus([refund("south", "W6", "990.01")])) == refused(
      "by 2026-04-08, worker W4 has refunded more than the wages that crew south had paid them"
    )
  })
}

test "pay not received is listed under the id that it was drawn in" with scenarios {
  with_tool(() => {
    findings: List<Record> = [same_person("W6", "W4"), not_received("south", "W6", `"wages": 330`)]
    for in_order in [findings, findings.reversed()] {
      printed = run_on(split_days_and_pay().plus(in_order)).stdout
      expect printed.contains("\nW4 Devi        3  731.08   18.92  750.00  660.00\n")
      expect printed.contains("\nW4 Devi     south        100    90.00          4.50    94.50\n")
      expect printed.ends_with("""
        Name used  Crew   Paid on      Amount
        W9 Gopal   north  2026-03-16   900.00
        W6 Devi K  south  2026-03-16   330.00
        Total                         1230.00

        """)
    }
  })
}

test "a false name can be joined to a genuine id, which is owed its own day" with scenarios {
  with_tool(() => {
    source = split_days_and_pay().plus([same_person("W4", "W6"), false_name("W4")])
    (before, list) = run_on(source).stdout.cut_text("AND NOT FROM THE WORKERS\n")
    expect not before.contains("W4")
    expect before.contains("\nW6 Devi K      1  352.00    0.00  352.00  330.00\n")
    expect before.contains("\nW6 Devi K   south        100    22.00          1.10    23.10\n")
    expect list == """
      Name used  Crew   Paid on      Amount
      W9 Gopal   north  2026-03-16   900.00
      W4 Devi    south  2026-03-16   660.00
      Total                         1560.00

      """
  })
}

test "same_as can be false in a crew where the other id has nothing genuine" with scenarios {
  with_tool(() => {
    joined = split_days_and_pay().plus([same_person("W6", "W4")])
    elsewhere = run_on(joined.plus([
      payment("north", "W4", `"wages": 100`),
      false_name("W4", "north"),
    ])).stdout
    expect elsewhere.cut_text("WHOEVER").0 == pond_statement.cut_text("WHOEVER").0
    expect elsewhere.ends_with("\nTotal                         1000.00\n")

    both = run_on(joined.plus([false_name("W4"), false_name("W6")])).stdout
    expect not both.cut_text("WHOEVER").0.contains("Devi")
    expect both.ends_with("\nTotal                         1890.00\n")
  })
}

test "a join is refused for an unknown id, the same id twice, or a chain" with scenarios {
  with_tool(() => {
    expect run_on(split_days().plus([same_person("W6", "W8")]))
      == refused("worker W8 isn't in the list of workers")
    expect run_on(split_days().plus([same_person("W6", "W6")]))
      == refused("a same_person finding gives worker W6 twice")

    chain: List<Record> = [same_person("W6", "W7"), same_person("W7", "W4")]
    for findings in [chain, chain.reversed()] {
      expect run_on(split_days().plus(findings))
        == refused("an id is joined to worker W7, which is itself joined to another id")
    }
  })
}

test "a genuine id's days or pay can't be joined to a false name" with scenarios {
  with_tool(() => {
    refusal = refused(
      "worker W6 has days or pay in crew south, but is joined to worker W4, whose name is false there"
    )
    joined = split_days_and_pay().plus([same_person("W6", "W4")])
    for found in [false_name("W4", "south"), false_name("W4")] {
      expect run_on(joined.plus([found])) == refusal
      expect run_on(split_days().plus([found, same_person("W6", "W4")])) == refusal
      expect run_on(joined.plus([found, absent("south", "W6", "2026-03-04")])) == refusal
    }
  })
}

test "a join is refused if it leaves someone with two days on a date" with scenarios {
  with_tool(() => {
    source = split_days()
      .plus([same_person("W6", "W4")])
      .replacing(line("south", "W6", "2026-03-04"), [line("south", "W6", "2026-03-03")])
    expect run_on(source) == refused("""
      these workers have more than one day on a date, so a finding must correct each:
        worker W4 on 2026-03-03, in crew south and crew south (as W6)
      """)
  })
}

// ---- Each person's totals

test "--by-worker prints each person's totals in place of the statement" with scenarios {
  with_tool(() => {
    expected = """
      Wages as corrected on 2026-06-27

      BY WORKER
      Worker      Days     Wage     Paid  Refunded  Arrears  Compensation   To pay  To recover
      W1 Asha        3  1800.00   900.00      0.00   900.00         45.00   945.00        0.00
      W2 Bhanu       3  1800.00   900.00      0.00   900.00         45.00   945.00        0.00
      W3 Chandra     3  1450.00   930.00      0.00   600.00         30.00   630.00       80.00
      W4 Devi        3   750.00   990.00      0.00     0.00          0.00     0.00      240.00
      W5 Eshwar    2.5   625.00   660.00      0.00     0.00          0.00     0.00       35.00
      Total       14.5  6425.00  4380.00      0.00  2400.00        120.00  2520.00      355.00

      """
    expect run_on(pond_text(), "--by-worker") == CommandResult { stdout: expected }

    source = pond_and([refund("south", "W4", "240"), refund("south", "W3", "50")])
    expect run_on(source, "--by-worker").stdout.ends_with(
      "\nTotal       14.5  6425.00  4380.00    290.00  2400.00        120.00  2520.00       65.00\n"
    )
  })
}

test "--worker prints one person's slip, or None if they have no row" with scenarios {
  with_tool(() => {
    expect run_on(pond_text(), "--worker W3") == CommandResult { stdout: chandras_slip }
    expect run_on(pond_text().rewording("W3", "-W3"), "--worker -W3")
      == CommandResult { stdout: chandras_slip.replace("W3", "-W3") }
    expect run_on(pond_text(), "--worker W9")
      == CommandResult { stdout: "Wages as corrected on 2026-06-27\n\nWORKER W9 Gopal\nNone\n" }
  })
}

test "joined ids have one row in --by-worker, and either gives the same slip" with scenarios {
  with_tool(() => {
    source = split_days_and_pay()
      .plus([same_person("W6", "W4"), same_person("W7", "W3")])
      .replacing(line("south", "W3", "2026-03-04"), [line("south", "W7", "2026-03-04")])
      .replacing(payment("south", "W3", `"wages": 330`), [payment("south", "W7", `"wages": 330`)])
    expect run_on(source) == CommandResult { stdout: pond_statement }
    expect run_on(source, "--by-worker") == run_on(pond_text(), "--by-worker")
    for options in ["--worker W7", "--worker W3"] {
      expect run_on(source, options) == CommandResult { stdout: chandras_slip }
    }
  })
}

test "if --worker is repeated, only the last one counts" with scenarios {
  with_tool(() => {
    expect run_on(pond_text(), "--worker W7 --worker W3") == CommandResult { stdout: chandras_slip }
    expect run_on(pond_text(), "--worker W3 --worker W7")
      == CommandResult { exit_code: 2, stderr: "remeasure: the case lists no worker W7\n" }
  })
}

test "an id that the case doesn't list, or both options, exits with 2" with scenarios {
  with_tool(() => {
    expect run_on(pond_text(), "--worker W7")
      == CommandResult { exit_code: 2, stderr: "remeasure: the case lists no worker W7\n" }

    reason = "remeasure: --by-worker and --worker can't be used together (see --help)\n"
    for source in [pond_text(), CaseText { json: "" }] {
      expect run_on(source, "--by-worker --worker W3")
        == CommandResult { exit_code: 2, stderr: reason }
    }
  })
}
