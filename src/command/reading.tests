// How the input files are read, through the whole command.
import server/scenarios { CommandResult, run_command, write_file }
import ../main { expect_list, failure, with_tool }

const noted_heading = "date,value,contribution,payout,note\n"

fn hidden_row(file: Str, line: Int, date: Str) -> CommandResult {
  failure(
    1,
    "{file}, line {line}: this looks like a row for {date}, but it starts inside a quoted cell: "
      + "check the quotation marks above it",
  )
}

test "a spreadsheet's columns and rows can be in any order" with scenarios {
  with_tool(() => {
    write_file(
      "fund.csv",
      "Payout,Note,Date,Contribution,Value\r\n30,\"pensions, March\",2021-03-31,,\r\n"
        + ",,2021-04-30,,1000\r\n7,opening,2021-01-31,1000,1000\r\n,,,,\r\n"
        + "20,lump sum,2021-03-31,10,810\r\n",
    )
    expect_list("", ["1,2021-01-31,2021-03-31,2021-04-30,89,15.00,-150.00,10.00,50.00,-190.00"])
  })
}

test "a row that ditto marks would hide is refused, even after the close" with scenarios {
  with_tool(() => {
    write_file(
      "fund.csv",
      "{noted_heading}2020-01-31,1000,,,audited\n2020-02-29,900,,100,\"\n2020-03-31,800,,100,\"\n"
        + "2020-04-30,700,,100,\n",
    )
    expect run_command("fund.csv{each(" --list", "", " --to 2020-02-29 --list")}")
      == hidden_row("fund.csv", 4, "2020-03-31")
  })
}

test "so is a benchmark's" with scenarios {
  with_tool(() => {
    write_file(
      "index.csv",
      "date,level,note\n2020-02-29,4,\"\n2020-03-31,2,\"\n2020-04-30,4,\n2020-05-31,5,\n",
    )
    expect run_command("fund.csv -b index.csv") == hidden_row("index.csv", 3, "2020-03-31")
  })
}

test "a note may still run over several lines" with scenarios {
  with_tool(() => {
    write_file(
      "fund.csv",
      "{noted_heading}2020-01-31,1000,,,audited\n2020-02-29,900,,100,\"Restated on\n"
        + "2020-03-31, after the audit,\nfor fees, tax, rent, interest, and costs\"\n"
        + "2020-03-31,710,,100,\n",
    )
    expect_list("", ["1,2020-02-29,2020-03-31,,,10.00,-90.00,0.00,100.00,-190.00"])
  })
}
