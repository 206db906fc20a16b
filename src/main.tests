// Runs the real main on a simulated machine. The tests here are of its files and exit codes. Those
// in command/ take one subject each, and share the helpers below.
import server/scenarios {
  CommandResult, check_all_or_nothing, read_file, run_command, start_command, write_file,
}

// February's fall is all pensions. April's contribution restores the value, but not the index.
pub const fund_csv = """
  date,value,contribution,payout
  2020-01-31,1000,,
  2020-02-29,900,,100
  2020-03-31,700,,20
  2020-04-30,1200,500,
  2020-05-31,1500,,
  2020-06-30,1350,,
  """

const benchmark_csv = """
  date,level
  2020-02-28,200
  2020-03-31,150
  2020-04-30,200
  2020-05-31,210
  2020-06-30,199.5
  """

const listed = """
  rank,peak,low,recovered,days_to_recover,depth_percent,investments,contributions,payouts,change_in_value
  1,2020-02-29,2020-03-31,2020-05-31,92,20.00,-180.00,0.00,20.00,-200.00
  2,2020-05-31,2020-06-30,,,10.00,-150.00,0.00,0.00,-150.00

  """

pub fn with_tool(scene: fn()) {
  scenarios.run(
    main,
    autostart: false,
    files: [("fund.csv", fund_csv), ("index.csv", benchmark_csv)],
    scene,
  )
}

pub fn failure(exit_code: u8, message: Str) -> CommandResult {
  CommandResult { exit_code, stderr: "underwater: {message}\n" }
}

pub fn write_ledger(rows: Str) {
  write_file("fund.csv", "date,value,contribution,payout\n{rows}")
}

const episodes_heading = "rank,peak,low,recovered,days_to_recover,depth_percent,"
  + "investments,contributions,payouts,change_in_value"

const years_heading = "year,from,to,opening_value,investments,contributions,payouts,closing_value,"
  + "return_percent,benchmark_percent,depth_percent,gain_needed_percent"

// The list has just these rows, under the heading that its options call for.
pub fn expect_list(options: Str, rows: [Str]) {
  heading = if options.contains("--years") { years_heading } else { episodes_heading }
  last_column = if options.contains("--estimate") { ",estimated" } else { "" }
  body = rows.map(row => "{row}\n").join("")
  expect run_command("fund.csv {options} --list")
    == CommandResult { stdout: "{heading}{last_column}\n{body}" }
}

test "the episodes are listed, and an unfinished one has no recovery time" with scenarios {
  with_tool(() => {
    expect run_command("fund.csv --list") == CommandResult { stdout: listed }
    expect run_command("fund.csv --list -o list.csv") == CommandResult {}
    expect read_file("list.csv") == listed
  })
}

test "the chart is printed or saved" with scenarios {
  with_tool(() => {
    printed = run_command("fund.csv").stdout
    expect printed.starts_with("<svg") and printed.ends_with("</svg>\n")
    expect run_command("fund.csv -o chart.svg") == CommandResult {}
    expect read_file("chart.svg") == printed
  })
}

test "--worst says how many episodes are labeled" with scenarios {
  with_tool(() => {
    both = run_command("fund.csv").stdout
    expect both.contains(">#1: −20.0%<") and both.contains(">recovered in 3 months<")
    expect both.contains(">#2: −10.0%<") and both.contains(">not yet recovered<")
    expect not run_command("fund.csv --worst 1").stdout.contains(">#2")
    expect run_command("fund.csv --worst 7").exit_code == 2
  })
}

test "the second panel gives a recovery time only to a finished episode" with scenarios {
  with_tool(() => {
    picture = run_command("fund.csv").stdout
    expect picture.contains(">Fund: −20.0%, recovered in 3 months<")
    expect picture.contains(">Fund: −10.0%, not yet recovered<")
  })
}

test "each failure has its message and exit code" with scenarios {
  with_tool(() => {
    write_file("bad.csv", "date,value,contribution,payout\n2020-13-01,1,,\n")
    expect run_command("bad.csv")
      == failure(1, "bad.csv, line 2: date must be a real date, written as YYYY-MM-DD")
    expect run_command("x") == failure(2, "x: no such file or folder")
    expect run_command("fund.csv -o no/x") == failure(3, "no/x: no such file or folder")
  })
}

test "an input is never overwritten" with scenarios {
  with_tool(() => {
    expect run_command("fund.csv -o ./fund.csv") == failure(2, "--out would overwrite fund.csv")
    expect run_command("fund.csv -b index.csv -o index.csv")
      == failure(2, "--out would overwrite index.csv")
    expect read_file("fund.csv") == fund_csv
    expect read_file("index.csv") == benchmark_csv
  })
}

test "whatever fails, the saved file is the old one or the new one" with scenarios {
  with_tool(() => {
    write_file("saved", "old")
    check_all_or_nothing("fund.csv -o saved")
  })
}

test "a reader that goes away ends the tool with 141" with scenarios {
  with_tool(() => {
    process = start_command("fund.csv")
    process.close_output()
    expect process.wait_for_exit(1m) == 141
  })
}

const uneven_rows = """
  2018-03-31,1000200.40,,
  2018-09-30,700100.10,,50100.20
  2019-03-31,800300.00,30200.00,69900.00
  2020-03-31,899800.00,19900.00,120100.00
  2020-09-30,760100.00,,49800.00
  """

test "the episodes are listed in thousands" with scenarios {
  with_tool(() => {
    write_ledger(uneven_rows)
    expect_list("--thousands", [
      "1,2018-03-31,2018-09-30,2020-03-31,731,25.00,-250,0,50,-300",
      "2,2020-03-31,2020-09-30,,,9.99,-90,0,50,-140",
    ])
    expect run_command("fund.csv --list --thousands -o list.csv") == CommandResult {}
    expect read_file("list.csv") == run_command("fund.csv --list --thousands").stdout
  })
}

test "thousands have no separators or -0, and the smallest episode is kept" with scenarios {
  with_tool(() => {
    write_ledger(
      "2020-01-31,4200000200.00,,\n2020-02-29,4200000100.00,,\n2020-03-31,4200000200.00,,\n"
        + "2020-04-30,2932000100.00,10000100.00,18000100.00\n"
    )
    expect_list("--thousands", [
      "1,2020-03-31,2020-04-30,,,30.00,-1260000,10000,18000,-1268000",
      "2,2020-01-31,2020-02-29,2020-03-31,60,0.00,0,0,0,0",
    ])
  })
}

test "a fall in thousands is fully accounted for" with scenarios {
  with_tool(() => {
    write_ledger("2020-01-31,100000,,\n2020-02-29,69300,,20300\n")
    expect_list("--thousands", ["1,2020-01-31,2020-02-29,,,10.40,-11,0,20,-31"])
  })
}

test "--thousands is refused without --list" with scenarios {
  with_tool(() => {
    write_ledger(uneven_rows)
    result = run_command("fund.csv --thousands{each("", " --years 03-31", " -o chart.svg")}")
    expect result.exit_code == 2 and result.stdout == "" and result.stderr.contains("needs --list")
    expect read_file("chart.svg") is none
    expect run_command("--help").stdout.contains("--thousands")
  })
}

test "the years are listed in thousands" with scenarios {
  with_tool(() => {
    write_ledger(uneven_rows)
    expect_list("--years 03-31 --thousands", [
      "2019,2018-03-31,2019-03-31,1000,-110,30,120,800,-10.01,,10.01,11.12",
      "2020,2019-03-31,2020-03-31,800,200,20,120,900,24.95,,0.00,0.00",
      "2021,2020-03-31,2020-09-30,900,-90,0,50,760,-9.99,,9.99,11.10",
      "total,2018-03-31,2020-09-30,1000,0,50,290,760,1.21,,9.99,11.10",
    ])

    write_file("index.csv", "date,level\n2019-03-31,100\n2020-03-31,120\n")
    expect_list("-b index.csv --from 2019-03-31 --to 2020-03-31 --years 03-31 --thousands", [
      "2020,2019-03-31,2020-03-31,800,200,20,120,900,24.95,20.00,0.00,0.00",
      "total,2019-03-31,2020-03-31,800,200,20,120,900,24.95,20.00,0.00,0.00",
    ])
  })
}

test "a value's half thousand goes up" with scenarios {
  with_tool(() => {
    write_ledger("2019-12-31,2500.00,,\n2020-06-25,,,1000.00\n2020-12-31,1500.00,,\n")
    expect_list("--estimate --years 12-31 --thousands", [
      "2020,2019-12-31,2020-12-31,3,0,0,1,2,0.00,,0.00,0.00,yes",
      "total,2019-12-31,2020-12-31,3,0,0,1,2,0.00,,0.00,0.00,yes",
    ])
  })
}

test "rounding doesn't turn payments into a gain or a loss" with scenarios {
  with_tool(() => {
    write_ledger("2019-12-31,100600,,\n2020-12-31,90400,,10200\n2021-12-31,95600,5200,\n")
    expect_list("--years 12-31 --thousands", [
      "2020,2019-12-31,2020-12-31,101,0,0,11,90,0.00,,0.00,0.00",
      "2021,2020-12-31,2021-12-31,90,0,6,0,96,0.00,,0.00,0.00",
      "total,2019-12-31,2021-12-31,101,0,6,11,96,0.00,,0.00,0.00",
    ])
  })
}
