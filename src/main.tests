// Runs the real main on a simulated machine. The tests here are of its files and exit codes. Those
// in command/ take one subject each, and share the helpers below.
import server/scenarios {
  CommandResult, check_all_or_nothing, read_file, run_command, start_command, write_file,
}

// February's fall is all pensions. April's contribution restores the value, but not the index.
pub const fund_csv = """
  date,value,contribution,payout
  2020-01-31,1000,,
  2020-02-29,900,,100
  2020-03-31,700,,20
  2020-04-30,1200,500,
  2020-05-31,1500,,
  2020-06-30,1350,,
  """

const benchmark_csv = """
  date,level
  2020-02-28,200
  2020-03-31,150
  2020-04-30,200
  2020-05-31,210
  2020-06-30,199.5
  """

pub fn with_tool(scene: fn()) {
  scenarios.run(
    main,
    autostart: false,
    files: [("fund.csv", fund_csv), ("index.csv", benchmark_csv)],
    scene,
  )
}

pub fn failure(exit_code: u8, message: Str) -> CommandResult {
  CommandResult { exit_code, stderr: "underwater: {message}\n" }
}

pub fn write_ledger(rows: Str) {
  write_file("fund.csv", "date,value,contribution,payout\n{rows}")
}

const episodes_heading = "rank,peak,low,recovered,days_to_recover,depth_percent,"
  + "investments,contributions,payouts,change_in_value"

const years_heading = "year,from,to,opening_value,investments,contributions,payouts,closing_value,"
  + "return_percent,benchmark_percent,depth_percent,gain_needed_percent"

// The list has just these rows, under the heading that its options call for.
pub fn expect_list(options: Str, rows: [Str]) {
  heading = if options.contains("--years") { years_heading } else { episodes_heading }
  last_column = if options.contains("--estimate") { ",estimated" } else { "" }
  body = rows.map(row => "{row}\n").join("")
  expect run_command("fund.csv {options} --list")
    == CommandResult { stdout: "{heading}{last_column}\n{body}" }
}

test "the chart is printed or saved" with scenarios {
  with_tool(() => {
    printed = run_command("fund.csv").stdout
    expect printed.starts_with("<svg") and printed.ends_with("</svg>\n")
    expect run_command("fund.csv -o chart.svg") == CommandResult {}
    expect read_file("chart.svg") == printed
  })
}

test "each failure has its message and exit code" with scenarios {
  with_tool(() => {
    write_file("bad.csv", "date,value,contribution,payout\n2020-13-01,1,,\n")
    expect run_command("bad.csv")
      == failure(1, "bad.csv, line 2: date must be a real date, written as YYYY-MM-DD")
    expect run_command("x") == failure(2, "x: no such file or folder")
    expect run_command("fund.csv -o no/x") == failure(3, "no/x: no such file or folder")
  })
}

test "an input is never overwritten" with scenarios {
  with_tool(() => {
    expect run_command("fund.csv -o ./fund.csv") == failure(2, "--out would overwrite fund.csv")
    expect run_command("fund.csv -b index.csv -o index.csv")
      == failure(2, "--out would overwrite index.csv")
    expect read_file("fund.csv") == fund_csv
    expect read_file("index.csv") == benchmark_csv
  })
}

test "whatever fails, the saved file is the old one or the new one" with scenarios {
  with_tool(() => {
    write_file("saved", "old")
    check_all_or_nothing("fund.csv -o saved")
  })
}

test "a reader that goes away ends the tool with 141" with scenarios {
  with_tool(() => {
    process = start_command("fund.csv")
    process.close_output()
    expect process.wait_for_exit(1m) == 141
  })
}
