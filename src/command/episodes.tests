// The episodes in the list and the chart, through the whole command.
import server/scenarios { CommandResult, read_file, run_command }
import ../main { expect_list, with_tool, write_ledger }

const listed = """
  rank,peak,low,recovered,days_to_recover,depth_percent,investments,contributions,payouts,change_in_value
  1,2020-02-29,2020-03-31,2020-05-31,92,20.00,-180.00,0.00,20.00,-200.00
  2,2020-05-31,2020-06-30,,,10.00,-150.00,0.00,0.00,-150.00

  """

test "the episodes are listed, and an unfinished one has no recovery time" with scenarios {
  with_tool(() => {
    expect run_command("fund.csv --list") == CommandResult { stdout: listed }
    expect run_command("fund.csv --list -o list.csv") == CommandResult {}
    expect read_file("list.csv") == listed
  })
}

test "the earlier wins a tie, between lows and between episodes" with scenarios {
  with_tool(() => {
    write_ledger(
      "2021-01-31,1000,,\n2021-02-28,900,,100\n2021-03-31,720,,\n2021-04-30,810,,\n"
        + "2021-05-31,720,,\n2021-06-30,1000,100,\n2021-07-31,750,,50\n"
    )
    expect_list("", [
      "1,2021-02-28,2021-03-31,2021-06-30,122,20.00,-180.00,0.00,0.00,-180.00",
      "2,2021-06-30,2021-07-31,,,20.00,-200.00,0.00,50.00,-250.00",
    ])
  })
}

test "a penny decides a rank and a recovery, even in the largest fund" with scenarios {
  with_tool(() => {
    write_ledger(
      "2021-01-31,10000000000000000,,\n2021-02-28,5000000000000000,,\n"
        + "2021-03-31,10000000000000000,,\n2021-04-30,4999999999999999.99,,\n"
        + "2021-05-31,9999999999999999.99,,\n"
    )
    expect_list("", [
      "1,2021-03-31,2021-04-30,,,50.00,-5000000000000000.01,0.00,0.00,-5000000000000000.01",
      "2,2021-01-31,2021-02-28,2021-03-31,59,50.00,-5000000000000000.00,0.00,0.00,-5000000000000000.00",
    ])
  })
}

test "--worst says how many episodes are labeled" with scenarios {
  with_tool(() => {
    both = run_command("fund.csv").stdout
    expect both.contains(">#1: −20.0%<") and both.contains(">recovered in 3 months<")
    expect both.contains(">#2: −10.0%<") and both.contains(">not yet recovered<")
    expect not run_command("fund.csv --worst 1").stdout.contains(">#2")
    expect run_command("fund.csv --worst 7").exit_code == 2
  })
}

test "the second panel gives a recovery time only to a finished episode" with scenarios {
  with_tool(() => {
    picture = run_command("fund.csv").stdout
    expect picture.contains(">Fund: −20.0%, recovered in 3 months<")
    expect picture.contains(">Fund: −10.0%, not yet recovered<")
  })
}
