import ./picture { Picture, attribute, is_near }
import ./samples { AnyRun }

test "each axis is evenly marked, and each label has its grid line" (run: AnyRun) {
  chart = Picture(run.advice())
  for plot in [chart.yields[0], chart.profit, chart.price] {
    grid = plot.all("grid")
    expect grid.size == plot.x.labels.size + plot.y.labels.size
    for label in plot.x.labels {
      expect is_near(label.at, plot.x.at(label.value)) and plot.left < label.at < plot.right
      expect grid.any(line => attribute(line, "x1") == label.at == attribute(line, "x2"))
    }

    for label in plot.y.labels {
      expect is_near(label.at, plot.y.at(label.value)) and plot.top <= label.at <= plot.bottom
      expect grid.any(line => ["y1", "y2"].all(end => is_near(attribute(line, end), label.at)))
    }

    // More is to the right, and higher up.
    expect plot.x.at(1.0) > plot.x.at(0.0) and plot.y.at(1.0) < plot.y.at(0.0)
  }

  // The rates are written just under the panels that they serve.
  for plot in [chart.profit, chart.peak, chart.price] {
    expect plot.all("middle").all(label => 12.0 < attribute(label, "y") - plot.bottom < 24.0)
  }

  expect chart.price.x == chart.profit.x == chart.peak.x
  expect chart.yields[0].bottom < chart.profit.top and chart.profit.bottom < chart.peak.top
  expect chart.peak.bottom < chart.price.top
}

test "the rates that were tested are marked, unless they'd crowd each other" {
  roomy = Picture(samples.advice_on("block,rate,yield\nA,15,100\nA,70,175\nA,215,200\n"))
  expect roomy.profit.x.labels.map(label => label.value) == [15.0, 70.0, 215.0]
  crowded = Picture(samples.advice_on("block,rate,yield\nA,15,100\nA,20,105\nA,115,200\n"))
  expect crowded.profit.x.labels.map(label => label.value)
    == List.filled_by(10, i => 20.0 + 10.0 * F64(i))
}

test "rates that were converted from other units aren't written over each other" {
  // These are 30, 90, 100, 110 and 150 lb/ac, in kg/ha.
  rows = "A,33.6255,9\nA,100.8765,11\nA,112.085,11\nA,123.2935,12\nA,168.1275,12\n"
  chart = Picture(samples.advice_on("block,rate,yield\n" + rows))
  expect chart.profit.x.labels.map(label => label.value)
    == [40.0, 60.0, 80.0, 100.0, 120.0, 140.0, 160.0]
}

type Places = Int where 0 <= it <= 4

// In Helvetica and Arial, a digit is 0.556 of the font's size, and a point or a comma is half that.
fn half_width(label: Str) -> F64 {
  picture.text_of(label).bytes.sum(byte => if byte.is_digit() { 0.556 } else { 0.278 }) * 13.0 / 2.0
}

test "no two rates on the axis touch" (lowest: u32, gaps: [u8; 4], places: Places) {
  var rate = Int(lowest) % (990_000 * 10.pow(places)), text = "block,rate,yield\n"
  for gap in gaps {
    rate += Int(gap) + 1
    text.add("A,{F64.from_decimal(rate, -places)},100\n")
  }

  labels = Picture(samples.advice_on(text)).profit.all("middle")
  expect labels.size >= 2
  for i in 1..labels.size {
    expect attribute(labels[i], "x") - attribute(labels[i - 1], "x")
      >= half_width(labels[i]) + half_width(labels[i - 1]) + 4.0
  }
}
