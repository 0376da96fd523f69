// Reads a finished chart as a grower would, by the labels on its axes. It uses none of the scales
// that placed the marks, so a mistake in one of those can't cancel itself out.
import ./advice { Advice }
import ./chart
import ./plan { Plan }
import ./samples
import ./svg { Spot }
import ./words { Units }

// The chart has one element on each line.
pub fn elements(source: Str, class: Str) -> List<Text> {
  source.lines().filter(line => line.contains("class=\"{class}\"")).map(line => "{line}")
}

fn quoted(element: Str, name: Str) -> Text {
  (_, some(rest)) = element.cut_text(" {name}=\"") else panic("it has that attribute")
  rest.cut('"').0
}

// Reads a label such as $1,200.50 too.
pub fn number(text: Str) -> F64 {
  text.replace("$", "").replace(",", "").to_float() else panic("it's a number")
}

pub fn attribute(element: Str, name: Str) -> F64 { number(quoted(element, name)) }

pub fn text_of(element: Str) -> Text { (element.cut('>').1 else "").trim_suffix("</text>") }

pub fn texts(source: Str, class: Str) -> List<Text> {
  elements(source, class).map(element => text_of(element))
}

pub fn center(dot: Str) -> Spot { Spot { x: attribute(dot, "cx"), y: attribute(dot, "cy") } }

pub fn corners(polyline: Str) -> List<Spot> {
  quoted(polyline, "points").words().map(pair => {
    (x, some(y)) = pair.cut(',') else panic("it's a pair")
    Spot { x: number(x), y: number(y) }
  })
}

// Positions are written to a hundredth of a pixel, and reading beyond the labels magnifies that.
pub fn is_near(found: F64, expected: F64) -> Bool { (found - expected).abs() <= 0.05 }

pub data Label { value: F64, at: F64 }
pub data Axis { labels: List<Label> }

// Where a value belongs on the page, going by the first and last labels.
pub fn Axis.at(self, value: F64) -> F64 {
  (first, last) = (@labels[0], @labels[@labels.size - 1])
  first.at + (value - first.value) * (last.at - first.at) / (last.value - first.value)
}

pub fn Axis.value_at(self, at: F64) -> F64 {
  (first, last) = (@labels[0], @labels[@labels.size - 1])
  first.value + (at - first.at) * (last.value - first.value) / (last.at - first.at)
}

// One panel, with all that's drawn after its background and before the next panel's.
pub data Plot { source: Text, left: F64, right: F64, top: F64, bottom: F64, x: Axis, y: Axis }

// A label beside the panel is written this far below the height that it names.
pub const baseline = 4.0

fn Plot.new(source: Str, rate_labels: Str) -> Plot {
  frame = source.lines()[0]
  (left, top) = (attribute(frame, "x"), attribute(frame, "y"))
  Plot {
    source,
    left,
    right: left + attribute(frame, "width"),
    top,
    bottom: top + attribute(frame, "height"),
    x: axis_of(elements(rate_labels, "middle"), label => attribute(label, "x")),
    y: axis_of(elements(source, "end quiet small"), label => attribute(label, "y") - baseline),
  }
}

fn axis_of(labels: [Text], position: fn(Str) -> F64) -> Axis {
  Axis { labels: labels.map(label => Label { value: number(text_of(label)), at: position(label) }) }
}

pub fn Plot.all(self, class: Str) -> List<Text> { elements(@source, class) }

pub fn Plot.only(self, class: Str) -> Text {
  found = @all(class)
  expect found.size == 1
  found[0]
}

pub fn Plot.holds(self, spot: Spot) -> Bool { @left < spot.x < @right and @top < spot.y < @bottom }

pub fn Plot.expect_at(self, spot: Spot, rate: F64, value: F64) {
  expect is_near(spot.x, @x.at(rate))
  expect is_near(spot.y, @y.at(value))
  expect @holds(spot)
}

pub data Picture { yields: List<Plot>, profit: Plot, peak: Plot, price: Plot }

pub fn Picture.new(advice: Advice) -> Picture { Picture.of(samples.plan_of(advice)) }

pub fn Picture.of(plan: Plan) -> Picture {
  source = chart.draw(plan, Units {}, "Trial")
  parts = source.split_text("<rect class=\"panel\"").list()
  count = plan.trials.size
  expect parts.size == count + 4

  // A lone yield panel has no rates of its own under it, and is read by those under profit.
  Picture {
    yields: List.filled_by(
      count,
      i => Plot(parts[i + 1], parts[if plan.is_split() { i + 1 } else { 2 }]),
    ),
    profit: Plot(parts[count + 1], parts[count + 1]),
    peak: Plot(parts[count + 2], parts[count + 2]),
    price: Plot(parts[count + 3], parts[count + 3]),
  }
}
