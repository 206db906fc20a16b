// --thousands, through the whole command.
import server/scenarios { CommandResult, read_file, run_command, write_file }
import ../main { expect_list, with_tool, write_ledger }

const uneven_rows = """
  2018-03-31,1000200.40,,
  2018-09-30,700100.10,,50100.20
  2019-03-31,800300.00,30200.00,69900.00
  2020-03-31,899800.00,19900.00,120100.00
  2020-09-30,760100.00,,49800.00
  """

test "the episodes are listed in thousands" with scenarios {
  with_tool(() => {
    write_ledger(uneven_rows)
    expect_list("--thousands", [
      "1,2018-03-31,2018-09-30,2020-03-31,731,25.00,-250,0,50,-300",
      "2,2020-03-31,2020-09-30,,,9.99,-90,0,50,-140",
    ])
    expect run_command("fund.csv --list --thousands -o list.csv") == CommandResult {}
    expect read_file("list.csv") == run_command("fund.csv --list --thousands").stdout
  })
}

test "thousands have no separators or -0, and the smallest episode is kept" with scenarios {
  with_tool(() => {
    write_ledger(
      "2020-01-31,4200000200.00,,\n2020-02-29,4200000100.00,,\n2020-03-31,4200000200.00,,\n"
        + "2020-04-30,2932000100.00,10000100.00,18000100.00\n"
    )
    expect_list("--thousands", [
      "1,2020-03-31,2020-04-30,,,30.00,-1260000,10000,18000,-1268000",
      "2,2020-01-31,2020-02-29,2020-03-31,60,0.00,0,0,0,0",
    ])
  })
}

test "a fall in thousands is fully accounted for" with scenarios {
  with_tool(() => {
    write_ledger("2020-01-31,100000,,\n2020-02-29,69300,,20300\n")
    expect_list("--thousands", ["1,2020-01-31,2020-02-29,,,10.40,-11,0,20,-31"])
  })
}

test "the years are listed in thousands" with scenarios {
  with_tool(() => {
    write_ledger(uneven_rows)
    expect_list("--years 03-31 --thousands", [
      "2019,2018-03-31,2019-03-31,1000,-110,30,120,800,-10.01,,10.01,11.12",
      "2020,2019-03-31,2020-03-31,800,200,20,120,900,24.95,,0.00,0.00",
      "2021,2020-03-31,2020-09-30,900,-90,0,50,760,-9.99,,9.99,11.10",
      "total,2018-03-31,2020-09-30,1000,0,50,290,760,1.21,,9.99,11.10",
    ])

    write_file("index.csv", "date,level\n2019-03-31,100\n2020-03-31,120\n")
    expect_list("-b index.csv --from 2019-03-31 --to 2020-03-31 --years 03-31 --thousands", [
      "2020,2019-03-31,2020-03-31,800,200,20,120,900,24.95,20.00,0.00,0.00",
      "total,2019-03-31,2020-03-31,800,200,20,120,900,24.95,20.00,0.00,0.00",
    ])
  })
}

test "a value's half thousand goes up" with scenarios {
  with_tool(() => {
    write_ledger("2019-12-31,2500.00,,\n2020-06-25,,,1000.00\n2020-12-31,1500.00,,\n")
    expect_list("--estimate --years 12-31 --thousands", [
      "2020,2019-12-31,2020-12-31,3,0,0,1,2,0.00,,0.00,0.00,yes",
      "total,2019-12-31,2020-12-31,3,0,0,1,2,0.00,,0.00,0.00,yes",
    ])
  })
}

test "rounding doesn't turn payments into a gain or a loss" with scenarios {
  with_tool(() => {
    write_ledger("2019-12-31,100600,,\n2020-12-31,90400,,10200\n2021-12-31,95600,5200,\n")
    expect_list("--years 12-31 --thousands", [
      "2020,2019-12-31,2020-12-31,101,0,0,11,90,0.00,,0.00,0.00",
      "2021,2020-12-31,2021-12-31,90,0,6,0,96,0.00,,0.00,0.00",
      "total,2019-12-31,2021-12-31,101,0,6,11,96,0.00,,0.00,0.00",
    ])
  })
}

test "a year gives way, to keep the total within a thousand" with scenarios {
  with_tool(() => {
    write_ledger(
      "2019-12-31,500000,,\n2020-12-31,500000,10300,10300\n2021-12-31,500000,10400,10400\n"
        + "2022-12-31,500000,10300,10300\n"
    )
    expect_list("--years 12-31 --thousands", [
      "2020,2019-12-31,2020-12-31,500,0,10,10,500,0.00,,0.00,0.00",
      "2021,2020-12-31,2021-12-31,500,0,11,11,500,0.00,,0.00,0.00",
      "2022,2021-12-31,2022-12-31,500,0,10,10,500,0.00,,0.00,0.00",
      "total,2019-12-31,2022-12-31,500,0,31,31,500,0.00,,0.00,0.00",
    ])
  })
}

test "--thousands is refused without --list" with scenarios {
  with_tool(() => {
    write_ledger(uneven_rows)
    result = run_command("fund.csv --thousands{each("", " --years 03-31", " -o chart.svg")}")
    expect result.exit_code == 2 and result.stdout == "" and result.stderr.contains("needs --list")
    expect read_file("chart.svg") is none
    expect run_command("--help").stdout.contains("--thousands")
  })
}
