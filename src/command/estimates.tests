// Payments between valuations, and --estimate, through the whole command.
import server/scenarios { CommandResult, run_command, write_file }
import ../main { expect_list, failure, fund_csv, with_tool, write_ledger }

fn too_large(line: Int, date: Str) -> CommandResult {
  failure(
    1,
    "fund.csv, line {line}: by {date}, payments had moved the fund by more than a quarter of its "
      + "last value, which is too much to estimate: add a value on that date",
  )
}

test "a return is estimated only on request, and the chart says so" with scenarios {
  with_tool(() => {
    write_file("gap.csv", "{fund_csv}\n2020-03-15,,,10")
    expect run_command("gap.csv") == failure(
      1,
      "gap.csv, line 8: money moved on 2020-03-15, which has no value: add one, or pass --estimate",
    )
    expect run_command("gap.csv --estimate").stdout.contains("are estimates")
    expect not run_command("fund.csv --estimate").stdout.contains("are estimates")
  })
}

test "a return that can't be estimated needs a value on the payment's date" with scenarios {
  with_tool(() => {
    launch = "date,value,contribution,payout\n2019-12-31,0,,\n2020-01-28,,100,\n2020-01-31,98,,\n"
    write_file("new.csv", launch)
    expect run_command("new.csv --estimate") == failure(
      1,
      "new.csv, line 4: the return from 2019-12-31 to this value can't be estimated: "
        + "add values on the dates between when money moved",
    )
    write_file("new.csv", "{launch}2020-01-28,100,,\n")
    expect run_command("new.csv --estimate").stdout.contains(">#1: −2.0%<")
  })
}

test "a large payout between valuations doesn't create a recovery" with scenarios {
  with_tool(() => {
    write_ledger("2019-12-31,1000,,\n2020-03-31,900,,\n2020-04-03,,,700\n2020-06-30,236,,\n")
    expect run_command(each("fund.csv --estimate --list", "fund.csv --estimate"))
      == too_large(4, "2020-04-03")

    write_ledger("2019-12-31,1000,,\n2020-03-31,900,,\n2020-04-03,236,,700\n2020-06-30,236,,\n")
    expect run_command("fund.csv --estimate").stdout.contains(">Fund: −10.0%, not yet recovered<")
    expect_list("--estimate", ["1,2019-12-31,2020-03-31,,,10.00,-100.00,0.00,0.00,-100.00,no"])
  })
}

test "a refusal names the first date by which payments came to over a quarter" with scenarios {
  with_tool(() => {
    write_ledger(
      "2020-01-01,1000,,\n2020-01-11,,,150\n2020-01-21,,,100.01\n2020-01-25,,200,\n2020-01-31,900,,"
    )
    expect run_command("fund.csv --estimate --list") == too_large(4, "2020-01-21")
    write_ledger("2020-01-01,100,,\n2020-01-16,,100,\n2020-01-31,50.01,,")
    expect run_command("fund.csv --estimate --list") == too_large(3, "2020-01-16")
  })
}

test "exactly a quarter is estimated, and a valuation's own payments don't count" with scenarios {
  with_tool(() => {
    write_ledger("2020-01-01,1000,,\n2020-01-11,,,150\n2020-01-21,,,100\n2020-01-31,400,,300\n")
    expect_list("--estimate", ["1,2020-01-01,2020-01-31,,,5.77,-50.00,0.00,550.00,-600.00,yes"])
  })
}

test "large payments are accepted if nothing was made or lost, or they offset" with scenarios {
  with_tool(() => {
    write_ledger(
      "2020-01-01,1000,,\n2020-01-16,,1000,\n2020-01-31,2000,,\n"
        + "2020-02-15,,900,800\n2020-03-01,1895,,\n"
    )
    expect_list("--estimate", ["1,2020-01-31,2020-03-01,,,10.00,-205.00,900.00,800.00,-105.00,yes"])
  })
}

test "every row of the list says yes just when the chart has its note on estimates" with scenarios {
  with_tool(() => {
    // A payment in either episode, in a period that made nothing, on a valuation's date, or none.
    extra = each("2020-03-15,,,10", "2020-06-15,,10,", "2020-02-15,,5,5", "2020-03-31,,,10", "")
    write_file("fund.csv", "{fund_csv}\n{extra}")
    has_note = run_command("fund.csv --estimate").stdout.contains("are estimates")
    expect has_note == extra.contains("-15,")
    rows = run_command("fund.csv --estimate --list").stdout.lines()
    expect rows.size == 3
    expect rows[1..].all(row => row.ends_with(if has_note { ",yes" } else { ",no" }))
  })
}

test "a list with no episodes still has the estimated column" with scenarios {
  with_tool(() => {
    write_ledger("2020-01-01,1000,,\n2020-01-11,,,150\n2020-01-31,900,,\n")
    expect_list("--estimate", [])
  })
}

test "the years say no too, if nothing had to be estimated" with scenarios {
  with_tool(() => {
    write_ledger("2019-12-31,1000,,\n2020-12-31,850,,50\n2021-12-31,1040,20,\n")
    write_file("index.csv", "Level,Date\n9.5E+1,2020-12-31\n1e2,2019-12-31\n104.500,2021-12-31\n")
    expect_list("-b index.csv --estimate --years 12-31", [
      "2020,2019-12-31,2020-12-31,1000.00,-100.00,0.00,50.00,850.00,-10.00,-5.00,10.00,11.11,no",
      "2021,2020-12-31,2021-12-31,850.00,170.00,20.00,0.00,1040.00,20.00,10.00,0.00,0.00,no",
      "total,2019-12-31,2021-12-31,1000.00,70.00,20.00,50.00,1040.00,8.00,4.50,0.00,0.00,no",
    ])
  })
}
