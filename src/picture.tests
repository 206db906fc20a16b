// Reads a finished chart back from its SVG, as a trustee would: a mark's meaning comes from the
// words beside it, and its place from the labels on the axes. Nothing here knows the layout.
import time { Date }

pub data Spot { x: F64, y: F64 }

// One element. A text or a circle has a single spot.
pub data Mark {
  tag: Text,
  spots: List<Spot>,
  words: Text,
  anchor: Text,
  fill: Text,
  opacity: F64,
  stroke: Text,
  is_dashed: Bool,
  size: F64,  // A text's height, a dot's radius or a line's width.
}

// The marks are in the order that they're painted.
pub data Panel { marks: List<Mark> }

fn attribute(line: Str, name: Str) -> Str? {
  rest = try line.cut_text(" {name}=\"").1
  rest.cut('"').0
}

fn number(text: Str?) -> F64 { text?.to_float() else panic("it's a number") }

fn read_spots(line: Str, top: F64) -> List<Spot> {
  pairs: List<(Str?, Str?)> = if attribute(line, "points") is some(points) {
    points.words().map(point => (some(point.cut(',').0), point.cut(',').1))
  } else if line.starts_with("<circle") {
    [(attribute(line, "cx"), attribute(line, "cy"))]
  } else {
    [(attribute(line, "x"), attribute(line, "y"))]
  }

  pairs.map(((x, y)) => Spot { x: number(x), y: top + number(y) })
}

fn read_mark(line: Str, top: F64) -> Mark {
  Mark {
    tag: line[1..].cut(' ').0,
    spots: read_spots(line, top),
    words: (line.cut('>').1 else "").cut('<').0,
    anchor: attribute(line, "text-anchor") else "",
    fill: attribute(line, "fill") else "",
    opacity: number(attribute(line, "fill-opacity") else "1"),
    stroke: attribute(line, "stroke") else "",
    is_dashed: (attribute(line, "stroke-dasharray") else "none") != "none",
    size: number(
      attribute(line, "font-size")
        else attribute(line, "r")
        else attribute(line, "stroke-width")
        else "1"
    ),
  }
}

pub fn panels(svg: Str) -> List<Panel> {
  var found = List<Panel>(), top = 0.0
  for line in svg.lines() {
    if attribute(line, "transform") is some(shift) {
      top = number(shift.trim_prefix("translate(0 ").trim_suffix(")"))
      found.push(Panel { marks: [] })
    } else if not line.starts_with("</") and edit found.last() is some(panel) {
      panel.marks.push(read_mark(line, top))
    }
  }

  found
}

// The left and right ends of a text, whose letters are about half as wide as they're high.
fn Mark.span(self) -> (F64, F64) {
  width = F64(@words.char_count()) * @size * 0.5
  left = @spot().x
    - width * match @anchor {
      "start" => 0.0
      "middle" => 0.5
      else => 1.0
    }

  (left, left + width)
}

// A text rises from its spot by its size.
fn Mark.covers(self, other: Mark) -> Bool {
  @spot().y - @size < other.spot().y
    and other.spot().y - other.size < @spot().y
    and @span().0 < other.span().1
    and other.span().0 < @span().1
}

// Every mark can be seen and is on the page, each panel is below the one before, and no words are
// written over others.
pub fn expect_legible(svg: Str) {
  width = number(attribute(svg, "width"))
  height = number(attribute(svg, "height"))
  var floor = 0.0
  for panel in panels(svg) {
    expect panel.marks.all(mark => mark.size >= 0.3 and mark.opacity > 0.0)
    spots = panel.marks.flat_map(mark => mark.spots)
    expect spots.all(spot => 0.0 < spot.x < width and floor < spot.y < height)
    floor = spots.map(spot => spot.y).max() else panic("a panel has marks")
    texts = panel.all("text")
    for at, text in texts {
      expect 0.0 < text.span().0 and text.span().1 < width
      expect texts[..at].first_where(other => text.covers(other))?.words is none
    }
  }
}

pub fn panel(svg: Str, heading: Str) -> Panel {
  panels(svg).first_where(each => each.marks[0].words == heading) else panic("the panel is drawn")
}

pub fn Mark.spot(self) -> Spot { @spots[0] }

pub fn Panel.all(self, tag: Str) -> List<Mark> { @marks.filter(mark => mark.tag == tag) }

pub fn only(marks: [Mark]) -> Mark {
  [mark] = marks else panic("there's just one such mark")
  mark
}

pub fn Panel.text(self, beginning: Str) -> Mark {
  only(@marks.filter(mark => mark.words.starts_with(beginning)))
}

// The texts that are level with this one, from left to right.
pub fn Panel.row(self, text: Mark) -> List<Mark> {
  @all("text").filter(mark => mark.spot().y == text.spot().y).sorted_by(mark => mark.spot().x)
}

// The sample of a line or a color that's just left of these words in a key.
pub fn Panel.swatch(self, tag: Str, words: Mark) -> Mark {
  at = words.spot()
  only(@all(tag).filter(mark => {
    mark.spots.all(spot => at.x - 40.0 < spot.x < at.x and at.y - 14.0 < spot.y < at.y + 4.0)
  }))
}

// A place on a plot, in the units of its axes. Time is in days.
pub data Reading { time: F64, depth: F64 }

data Tick { value: F64, place: F64 }

pub type Scales { times: List<Tick>, depths: List<Tick> }

// Coordinates are rounded to a tenth of a pixel, and so are the ticks that they're read against.
const tolerance = 0.3

pub fn is_near(a: F64, b: F64) -> Bool { (a - b).abs() <= tolerance }

fn place(ticks: [Tick], value: F64) -> F64 {
  [first, .., last] = ticks else panic("an axis has two ticks")
  first.place + (value - first.value) / (last.value - first.value) * (last.place - first.place)
}

// Each label belongs to the line that's drawn just before it.
pub fn Panel.scales(self, read_time: fn(Str) -> F64) -> Scales {
  var times = List<Tick>(), depths = List<Tick>()
  for at in 1..@marks.size {
    label = @marks[at]
    [from, to] = @marks[at - 1].spots else continue
    if label.anchor == "end" and from.y == to.y and (label.spot().y - from.y).abs() < 6.0 {
      percent = number(label.words.trim_prefix("−").trim_suffix("%"))
      depths.push(Tick { value: percent / 100.0, place: from.y })
    } else if label.anchor == "middle" and from.x == to.x and from.x == label.spot().x {
      times.push(Tick { value: read_time(label.words), place: from.x })
    }
  }

  Scales { times, depths }
}

// Time runs right and depth runs down, and equal steps on an axis are equally far apart.
pub fn Scales.are_even(self) -> Bool {
  [@times, @depths].all(ticks => {
    place(ticks, 0.0) < place(ticks, 1.0)
      and ticks.all(tick => is_near(tick.place, place(ticks, tick.value)))
  })
}

pub fn Scales.x(self, time: F64) -> F64 { place(@times, time) }

pub fn Scales.y(self, depth: F64) -> F64 { place(@depths, depth) }

// The marks that hang from the waterline, and not those of a key or a label above it.
pub fn Scales.plotted(self, marks: [Mark]) -> List<Mark> {
  marks.filter(mark => mark.spots.all(spot => spot.y >= @y(0.0)))
}

// The mark passes through just these readings, and stays within the depth axis.
pub fn Scales.shows(self, mark: Mark, readings: [Reading]) -> Bool {
  if mark.spots.size != readings.size { return false }
  for at, spot in mark.spots {
    if not is_near(spot.x, @x(readings[at].time)) { return false }
    if not is_near(spot.y, @y(readings[at].depth)) { return false }
    if spot.y > @depths[@depths.size - 1].place { return false }
  }

  true
}

pub fn day_of(date: Date) -> F64 { F64(Int(date.day_number())) }

// Reads "2020", "Mar 2020" or "5 Mar 2020".
pub fn read_date(label: Str) -> F64 {
  words = label.words().list().reversed()
  month = "JanFebMarAprMayJunJulAugSepOctNovDec".find_bytes(words.get(1) else "Jan")
  year = words[0].to_int() else panic("it ends with a year")
  day = (words.get(2) else "1").to_int() else panic("it starts with a day")
  day_of(Date.of(year, (month else panic("it's a month")) / 3 + 1, day) else panic("it's a date"))
}

// Reads "Peak", "1 day", "3 months" or "2 years", in days.
pub fn read_elapsed(label: Str) -> F64 {
  (count, some(unit)) = label.cut(' ') else return 0.0
  number(count) * match unit.trim_suffix("s") {
    "day" => 1.0
    "month" => 365.25 / 12.0
    "year" => 365.25
    else => panic("it's a unit of time")
  }
}
