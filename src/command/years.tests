// --years, through the whole command.
import server/scenarios { run_command, write_file }
import ../grid
import ../main { expect_list, failure, with_tool, write_ledger }
import ./scheme { scheme_levels, scheme_rows }

test "a year has the benchmark's return if both of its levels are fresh" with scenarios {
  with_tool(() => {
    write_ledger(scheme_rows)
    write_file("index.csv", scheme_levels)
    expect_list("-b index.csv --years 03-31", [
      "2018,2017-03-31,2018-03-31,1000.00,100.00,0.00,100.00,1000.00,10.00,8.00,0.00,0.00",
      "2019,2018-03-31,2019-03-29,1000.00,-110.00,30.00,120.00,800.00,-10.00,-5.00,10.00,11.11",
      "2020,2019-03-29,2020-03-31,800.00,200.00,20.00,120.00,900.00,26.00,20.00,0.00,0.00",
      "2021,2020-03-31,2020-09-30,900.00,-90.00,0.00,50.00,760.00,-10.00,,10.00,11.11",
      "total,2017-03-31,2020-09-30,1000.00,100.00,50.00,390.00,760.00,12.27,,10.00,11.11",
    ])
  })
}

test "equal returns read alike, and so do a loss and the depth that it leaves" with scenarios {
  with_tool(() => {
    write_ledger("2019-12-31,2000000,,\n2020-12-31,2000000,,46900\n2021-12-31,1979900,,\n")
    write_file(
      "index.csv",
      "date,level\n2019-12-31,200.00\n2020-12-31,204.69\n2021-12-31,202.6328655\n",
    )
    expect_list("-b index.csv --years 12-31", [
      "2020,2019-12-31,2020-12-31,2000000.00,46900.00,0.00,46900.00,2000000.00,2.35,2.35,0.00,0.00",
      "2021,2020-12-31,2021-12-31,2000000.00,-20100.00,0.00,0.00,1979900.00,-1.01,-1.01,1.01,1.02",
      "total,2019-12-31,2021-12-31,2000000.00,26800.00,0.00,46900.00,1979900.00,1.32,1.32,1.01,1.02",
    ])
  })
}

test "the years cover just the period, and their depths are from an earlier peak" with scenarios {
  with_tool(() => {
    write_ledger(scheme_rows)
    expect_list("--from 2018-12-31 --to 2019-12-31 --years 03-31", [
      "2019,2018-09-30,2019-03-29,700.00,140.00,30.00,70.00,800.00,20.00,,10.00,11.11",
      "2020,2019-03-29,2019-09-30,800.00,40.00,0.00,40.00,800.00,5.00,,5.50,5.82",
      "total,2018-09-30,2019-09-30,700.00,180.00,30.00,110.00,800.00,26.00,,5.50,5.82",
    ])
  })
}

test "a fund that shrank on pensions alone has figures for each year that's valued" with scenarios {
  with_tool(() => {
    write_ledger(
      "2019-02-28,1000,,10\n2019-08-25,,,60\n2020-02-29,940,,\n2020-03-01,900,,40\n"
        + "2023-02-28,760,20,160\n"
    )
    expect_list("--estimate --years 02-29", [
      "2020,2019-02-28,2020-02-29,1000.00,0.00,0.00,60.00,940.00,0.00,,0.00,0.00,yes",
      "2021,2020-02-29,2020-03-01,940.00,0.00,0.00,40.00,900.00,0.00,,0.00,0.00,yes",
      "2023,2020-03-01,2023-02-28,900.00,0.00,20.00,160.00,760.00,0.00,,0.00,0.00,yes",
      "total,2019-02-28,2023-02-28,1000.00,0.00,20.00,260.00,760.00,0.00,,0.00,0.00,yes",
    ])
  })
}

test "after a total loss a year has its own return, and no gain would be enough" with scenarios {
  with_tool(() => {
    write_ledger(
      "2019-12-31,100000,,\n2020-12-31,99999,,\n2021-06-30,0,,\n2021-12-31,500,500,\n"
        + "2022-12-31,540,,10\n"
    )
    expect_list("--from 2000-01-01 --years 12-31", [
      "2020,2019-12-31,2020-12-31,100000.00,-1.00,0.00,0.00,99999.00,0.00,,0.00,0.00",
      "2021,2020-12-31,2021-12-31,99999.00,-99999.00,500.00,0.00,500.00,-100.00,,100.00,",
      "2022,2021-12-31,2022-12-31,500.00,50.00,0.00,10.00,540.00,10.00,,100.00,",
      "total,2019-12-31,2022-12-31,100000.00,-99950.00,500.00,10.00,540.00,-100.00,,100.00,",
    ])
  })
}

test "the chart's table keeps payments that are small beside the fund" with scenarios {
  with_tool(() => {
    write_ledger("2019-03-31,12000000,,\n2020-03-31,12300000,40000,149000\n")
    by_year = grid.of_years(run_command("fund.csv --years 03-31").stdout)
    amounts = "12.000m|+0.409m|+0.040m|−0.149m|12.300m"
    expect by_year.under([
      "Year", "Opening value", "Investments", "Contributions", "Pensions paid", "Closing value",
    ]) == ["2020|{amounts}", "Total|{amounts}"]
  })
}

test "an impossible year end is refused" with scenarios {
  with_tool(() => {
    result = run_command("fund.csv --years 02-30 --list")
    expect result.exit_code == 2 and result.stdout == "" and result.stderr.contains("MM-DD")
  })
}

test "--years alone still refuses a payment after the last valuation" with scenarios {
  with_tool(() => {
    write_ledger("2019-03-31,1000000,,\n2020-03-31,900000,,50000\n2020-04-25,,,4000\n")
    expect run_command("fund.csv --years 03-31 --list{each("", " --thousands")}")
      == failure(1, "fund.csv, line 4: money moved on 2020-04-25, after the last valuation")
  })
}
