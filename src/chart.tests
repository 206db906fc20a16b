import ./ledger { Money }
import ./market { Close, Closes, Market }
import ./picture
import ./ranking
import ./samples { history_of }

test "the summary says where the fund stands now" {
  dates = "1 Jan 2020 to 3 Jan 2020"
  expect summary(history_of([4, 4, 5])) == "{dates}. The investments never fell below a peak."
  expect summary(history_of([4, 2, 4])) == "{dates}. 1 episode, and none is unfinished."
  expect summary(history_of([4, 2, 3]))
    == "{dates}. 1 episode. The latest is unfinished, at −25.0% from the peak of 1 Jan 2020."
}

test "the summary covers just the period" {
  periods = market.sample().periods()
  expect summary(periods[8].history()).starts_with("28 Aug 2020 to 26 Nov 2020. 2 episodes.")
  expect summary(periods[9].history()).starts_with("27 Sep 2020 to 26 Nov 2020. 1 episode.")
}

test "a title can't add markup" {
  expect render("A & <b>", history_of([1, 1]), none, 3).contains(">A &amp; &lt;b&gt;</text>")
}

test "an episode's area hangs from the waterline to its depth, between its dates" {
  // On the page, the plot is 980 wide from x = 76, and 300 high from y = 210, which here is 50%.
  page = render("", history_of([8, 8, 4, 6, 9]), none, 1)
  polygons = picture.panel(page, "Depth below the last peak").all("polygon")
  area = picture.only(polygons.filter(each => each.fill == "#c0392b" and each.opacity == 0.85))
  expect area.spots.map(spot => "{spot.x},{spot.y}").join(" ")
    == "321,210 566,510 811,360 1056,210 1056,210 321,210"
}

type Value = Int where 1 <= it <= 9

test "any fund is drawn, with a recovery time for just the labeled episodes that ended" (
  rest: List<Value>,
  count: worst.Count,
) {
  var values: List<Money> = [5, 5]
  for value in rest { values.push(Money(value)) }
  history = history_of(values)
  picture = render("", history, none, count)
  labeled = ranking.worst_first(history)
  ended = labeled.first_items(count).count(episode => episode.recovery is not none)
  expect picture.count("recovered in") == 2 * ended  // Once in each panel.
  expect not picture.contains("NaN") and not picture.contains("Infinity")
}

test "any market's chart is legible" (
  first: Close,
  second: Close,
  rest: Closes,
  count: worst.Count,
) {
  picture.expect_legible(render("A title", Market(first, second, rest).history(), none, count))
}

test "so is one whose worst episodes are crowded together" {
  var closes = [6, 1, 6, 2, 6, 3, 6, 4, 6, 5, 6, 1, 6].map(price => Close { price })
  closes.push(Close { price: 6, gap: :half_year })
  picture.expect_legible(render("A title", Market { closes }.history(), none, 6))
}

test "so is one with several valuations to a pixel, and a long title" {
  values = List.filled_by(2100, at => Money(100 + at / 3 - at % 3))
  picture.expect_legible(render("A long title ".repeat(12), history_of(values), none, 3))
}

test "the title and the summary head the page" {
  expect picture.panels(render("Dockers", market.sample().history(), none, 3))[0].marks
      .map(mark => mark.words)
    == [
      "Dockers",
      "1 Jan 2020 to 26 Nov 2020. 4 episodes. "
        + "The latest is unfinished, at −50.0% from the peak of 27 Sep 2020.",
    ]
}
