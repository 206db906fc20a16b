// The benchmark beside each episode, through the whole command.
import server/scenarios { CommandResult, read_file, run_command, write_file }
import ../main { with_tool, write_ledger }
import ../picture { Mark }

// It's valued on each month's last working day, and holds an index that's dated at the months'
// ends.
const tracker_rows = """
  2020-01-31,900,,
  2020-02-28,1000,,
  2020-03-31,800,,
  2020-04-30,950,,
  2020-05-29,1000,,
  2020-06-30,1010,,
  """

const levels_from_march = "2020-03-31,80\n2020-04-30,95\n2020-05-31,100\n2020-06-30,101\n"

fn chart_beside(rows: Str, levels: Str) -> Text {
  write_ledger(rows)
  write_file("index.csv", "date,level\n{levels}")
  expect run_command("fund.csv --benchmark index.csv -o chart.svg") == CommandResult {}
  read_file("chart.svg") else panic("it was saved")
}

fn chart_of_tracker(early_levels: Str) -> Text {
  chart_beside(tracker_rows, "{early_levels}{levels_from_march}")
}

fn recovery_lines(page: Str) -> List<Mark> {
  panel = picture.panel(page, "The recoveries, lined up from their peaks")
  panel.scales(picture.read_elapsed)
    .plotted(panel.all("polyline"))
    .filter(line => line.spots.size > 2)
}

// What the second panel's key says of the fund and the benchmark, in the episode of this rank.
fn key_for(page: Str, rank: Int) -> List<Text> {
  panel = picture.panel(page, "The recoveries, lined up from their peaks")
  panel.row(panel.text("#{rank} from"))[1..].map(entry => entry.words)
}

test "the benchmark is shown beside each episode" with scenarios {
  with_tool(() => {
    picture = run_command("fund.csv -b index.csv").stdout
    expect picture.contains(">Benchmark from 28 Feb 2020: −25.0%, recovered in 2 months<")
    expect picture.contains(">Benchmark: −5.0%, not recovered by 30 Jun 2020<")

    write_file("late.csv", "date,level\n2020-05-31,1\n2020-06-30,2\n")
    late = run_command("fund.csv -b late.csv").stdout
    expect late.contains(">Benchmark: no data for these dates<")
    expect late.contains(">Benchmark: never below its start up to 30 Jun 2020<")
  })
}

test "a level dated just after a month's last working day isn't read a month late" with scenarios {
  with_tool(() => {
    page = chart_of_tracker("2020-01-31,90\n2020-02-29,100\n")
    expect page.contains(">Fund: −20.0%, recovered in 3 months<")
    expect page.contains(">Benchmark from 29 Feb 2020: −20.0%, recovered in 3 months<")
    [dashed, solid] = recovery_lines(page) else panic("there's a line for each")
    expect dashed.is_dashed and not solid.is_dashed and dashed.spots == solid.spots
  })
}

test "an episode has no benchmark line if the level at its peak is too old" with scenarios {
  with_tool(() => {
    page = chart_of_tracker("2020-01-23,90\n")
    expect page.contains(">Benchmark: no data for these dates<")
    expect not picture.only(recovery_lines(page)).is_dashed
  })
}

test "the benchmark isn't charged with a crash after the fund's recovery" with scenarios {
  with_tool(() => {
    page = chart_beside(
      "2019-12-31,1000,,\n2020-01-31,950,,\n2020-02-29,1000,,\n2020-03-31,600,,\n2020-04-30,1000,,\n",
      "2019-12-31,100\n2020-01-31,95\n2020-02-29,99.9\n2020-03-31,60\n2020-04-30,100\n",
    )

    expect key_for(page, 2)
      == ["Fund: −5.0%, recovered in 2 months", "Benchmark: −5.0%, not recovered by 29 Feb 2020"]
    expect key_for(page, 1)[1] == "Benchmark: −39.9%, recovered in 2 months"
  })
}

test "the level that the fund's recovery uses counts, though it's dated just after" with scenarios {
  with_tool(() => {
    page = chart_beside(
      "2020-01-31,1000,,\n2020-02-14,950,,\n2020-02-28,1000,,\n2020-03-31,1010,,\n",
      "2020-01-31,100\n2020-02-29,90\n2020-03-31,100\n",
    )

    expect key_for(page, 1)
      == ["Fund: −5.0%, recovered in 28 days", "Benchmark: −10.0%, recovered in 2 months"]
  })
}

test "a benchmark with no level near the fund's low has no data for that episode" with scenarios {
  with_tool(() => {
    page = chart_beside(
      "2019-12-31,1000,,\n2020-03-31,700,,\n2020-06-30,850,,\n2020-12-31,1010,,\n"
        + "2021-03-31,909,,\n2021-06-30,1010,,\n",
      "2019-12-31,100\n2020-12-31,101\n2021-02-24,90.9\n2021-06-30,101\n",
    )

    expect key_for(page, 1)[1] == "Benchmark: no data for these dates"
    expect key_for(page, 2)[1] == "Benchmark: −10.0%, recovered in 6 months"
  })
}

test "a benchmark that rises and then crashes is only said to stay above its start" with scenarios {
  with_tool(() => {
    page = chart_beside(
      "2019-12-31,1000,,\n2020-01-31,990,,\n2020-02-29,750,,\n2020-03-31,1000,,\n",
      "2019-12-31,100\n2020-01-31,130\n2020-02-29,100\n2020-03-31,125\n",
    )

    expect key_for(page, 1)[1] == "Benchmark: never below its start up to 31 Mar 2020"
  })
}

test "equal falls read alike, at an exact half" with scenarios {
  with_tool(() => {
    page = chart_beside(
      "2019-12-31,1000000,,\n2020-01-31,968500,,\n2020-02-29,1000000,,\n2020-03-31,1000000,,\n"
        + "2020-04-30,1010000,,\n",
      "2019-12-31,100.00\n2020-01-31,96.85\n2020-02-29,99.00\n2020-03-31,96.85\n2020-04-30,100.00\n",
    )

    expect key_for(page, 1)
      == ["Fund: −3.2%, recovered in 2 months", "Benchmark: −3.2%, recovered in 4 months"]
  })
}
