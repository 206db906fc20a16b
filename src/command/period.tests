// --from and --to, through the whole command.
import server/scenarios { CommandResult, read_file, run_command, write_file }
import ../grid
import ../main { expect_list, failure, with_tool, write_ledger }
import ../picture
import ./scheme { scheme_levels, scheme_rows }

test "an episode that's under water at the opening keeps its whole figures" with scenarios {
  with_tool(() => {
    write_ledger(scheme_rows)
    expect_list("--from 2019-04-01", [
      "1,2018-03-31,2018-09-30,2020-03-31,731,25.00,-250.00,0.00,50.00,-300.00",
      "2,2020-03-31,2020-09-30,,,10.00,-90.00,0.00,50.00,-140.00",
    ])
  })
}

test "an episode that ends at the opening is left out" with scenarios {
  with_tool(() => {
    write_ledger("{scheme_rows}2020-10-25,,,50\n")
    expect_list("--from 2018-03-31 --to 2020-03-30", [
      "1,2018-03-31,2018-09-30,,,25.00,-250.00,0.00,50.00,-300.00",
    ])
  })
}

test "a recovery after the close isn't known, and a later payment needs no value" with scenarios {
  with_tool(() => {
    write_ledger("{scheme_rows}2020-10-25,,,50\n")
    expect_list("--to 2020-03-30", [
      "1,2018-03-31,2018-09-30,,,25.00,-250.00,0.00,50.00,-300.00",
      "2,2017-03-31,2017-09-30,2018-03-31,365,5.00,-50.00,0.00,0.00,-50.00",
    ])
    expect run_command("fund.csv --list")
      == failure(1, "fund.csv, line 10: money moved on 2020-10-25, after the last valuation")
  })
}

test "the answer is that of a ledger that ends at the close" with scenarios {
  with_tool(() => {
    // The last level is only used if the valuation on its date isn't known.
    write_file("index.csv", "date,level\n2020-02-29,4\n2020-03-31,3\n2020-05-01,4\n")
    options = each("", " --list", " --estimate --list", " -b index.csv")
    kept = "2020-02-29,900,,\n2020-03-31,700,,20\n2020-04-30,800,,\n"
    write_ledger(kept)
    expected = run_command("fund.csv{options}")
    later =
      each("2020-05-01,2000,,", "2020-05-01,,,9\n2020-05-31,1,,", "2020-05-01,0,,\n2020-05-02,5,,")
    write_ledger("{later}\n{kept}")
    expect expected.exit_code == 0 and run_command("fund.csv --to 2020-04-30{options}") == expected
  })
}

test "a period with fewer than two valuations is refused" with scenarios {
  with_tool(() => {
    write_ledger(scheme_rows)
    options = each(
      "--to 2017-09-29",
      "--to 2000-01-01",
      "--from 2020-09-30",
      "--from 2019-04-01 --to 2019-09-29",
      "--from 2020-01-01 --to 2019-01-01",
    )

    expect run_command("fund.csv {options} --list")
      == failure(2, "the chosen period has fewer than two valuations")
  })
}

test "an impossible date is refused" with scenarios {
  with_tool(() => {
    option = each("--from", "--to")
    result =
      run_command("fund.csv {option} {each("2021-02-29", "2020-13-01", "2020-6-30", "2020")}")
    expect result.exit_code == 2 and result.stdout == "" and result.stderr.contains(option)
  })
}

test "the chart covers the period, and has its years" with scenarios {
  with_tool(() => {
    write_ledger(scheme_rows)
    write_file("index.csv", scheme_levels)
    expect run_command("fund.csv -b index.csv --from 2019-04-01 --years 03-31 -o chart.svg")
      == CommandResult {}
    page = read_file("chart.svg") else panic("it was saved")
    picture.expect_legible(page)
    expect page.contains(">29 Mar 2019 to 30 Sep 2020. 2 episodes.")
    expect page.contains(">#1: −25.0% (low came earlier)<") and page.contains(">#2: −10.0%<")

    depths = picture.panel(page, "Depth below the last peak")
    scales = depths.scales(picture.read_date)
    start = scales.plotted(depths.all("polygon"))[1].spot()
    expect picture.is_near(start.x, scales.x(picture.read_date("29 Mar 2019")))
    expect picture.is_near(start.y, scales.y(0.1))

    by_year = grid.of_years(page)
    expect by_year.headings.join("|").ends_with("|Closing value|Return|Benchmark|Depth|Gain needed")
    expect by_year.under(["Year", "Return", "Benchmark", "Depth", "Gain needed"]) == [
      "2020|26.0%|20.0%|0.0%|0.0%",
      "2021|−10.0%|no data|−10.0%|11.1%",
      "Total|13.4%|no data|−10.0%|11.1%",
    ]
  })
}
