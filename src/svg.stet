// The few SVG elements that the chart is made of. Their classes are defined in style.html,
// and those for the setting in setting_style.html.
import markup

const style: Html = embed "style.html"

// Only a chart that was given a step has this, so that the option leaves no trace in the others.
pub const setting_style: Html = embed "setting_style.html"

pub data Spot { x: F64, y: F64 }

fn px(length: F64) -> Text { length.to_fixed(2).without_trailing_zeros() }

pub fn document(width: F64, height: F64, title: Str, description: Str, parts: [Html]) -> Text {
  (w, h) = (px(width), px(height))
  page: Html = """
    <svg xmlns="http://www.w3.org/2000/svg" width="{w}" height="{h}" viewBox="0 0 {w} {h}" role="img">
    <title>{title}</title>
    <desc>{description}</desc>
    {style}{box("paper", 0.0, 0.0, width, height)}{parts}</svg>

    """
  page.xml()
}

pub fn text(class: Str, x: F64, y: F64, words: Str) -> Html {
  "<text class=\"{class}\" x=\"{px(x)}\" y=\"{px(y)}\">{words}</text>\n"
}

pub fn box(class: Str, x: F64, y: F64, width: F64, height: F64) -> Html {
  "<rect class=\"{class}\" x=\"{px(x)}\" y=\"{px(y)}\" width=\"{px(width)}\" height=\"{px(height)}\"/>\n"
}

pub fn line(class: Str, x1: F64, y1: F64, x2: F64, y2: F64) -> Html {
  "<line class=\"{class}\" x1=\"{px(x1)}\" y1=\"{px(y1)}\" x2=\"{px(x2)}\" y2=\"{px(y2)}\"/>\n"
}

pub fn path(class: Str, spots: [Spot]) -> Html {
  points = spots.map(spot => "{px(spot.x)},{px(spot.y)}").join(" ")
  "<polyline class=\"{class}\" points=\"{points}\"/>\n"
}

// A browser shows the tooltip when the pointer rests on the dot.
pub fn dot(class: Str, at: Spot, radius: F64, tooltip: Str) -> Html {
  """
    <circle class="{class}" cx="{px(at.x)}" cy="{px(at.y)}" r="{px(radius)}"><title>{tooltip}</title></circle>

    """
}
