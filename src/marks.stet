// Draws one tile.
import markup
import ./layout { Rect, marker_gap }
import ./surprise { Tile, Verdict }

// Blue and orange stay apart for readers who are color-blind.
pub table Shade | fill: Str | edge: Str | ink: Str {
  dark_blue     | "#2b66a8" | "#1d4b80" | "#ffffff"
  light_blue    | "#a6c9e8" | "#4d8fcb" | "#17324f"
  gray          | "#dedcd6" | "#97948c" | "#4a4843"
  light_orange  | "#f6c39b" | "#e08a45" | "#5a2a08"
  dark_orange   | "#bf4d16" | "#8f360b" | "#ffffff"
  white         | "#ffffff" | "#97948c" | "#6b6962"
}

pub table shade_for(verdict: Verdict) -> Shade {
  :far_more    => :dark_blue
  :more        => :light_blue
  :as_expected => :gray
  :fewer       => :light_orange
  :far_fewer   => :dark_orange
  :not_judged  => :white
}

// Only a surprise is colored, and every surprise is.
claim every verdict: Verdict {
  (shade_for(verdict) is :gray | :white) == not verdict.is_surprise
}

// Blue is for more than expected, and a dark shade is for far more or far fewer.
claim every verdict: Verdict {
  (shade_for(verdict) is :dark_blue | :light_blue) == (verdict is :far_more | :more)
    and (shade_for(verdict) is :dark_blue | :dark_orange) == (verdict is :far_more | :far_fewer)
}

// A tile that's worth a look stays white.
claim every tile: Tile {
  if tile.is_worth_a_look() { shade_for(tile.verdict) is :white }
}

pub type Mark = box(Shade) | marker(Shade)

pub fn mark_for(tile: Tile) -> Mark {
  // An empty combination gets a marker, and any other gets a box.
  claim result
    == if tile.count == 0 {
      Mark.marker(shade_for(tile.verdict))
    } else {
      Mark.box(shade_for(tile.verdict))
    }

  shade = shade_for(tile.verdict)
  if tile.count == 0 { :marker(shade) } else { :box(shade) }
}

// Returns a coordinate, to well within a pixel.
pub fn px(value: F64) -> F64 { value.round_to(2) }

pub fn Mark.svg(self, rect: Rect) -> Html {
  match self {
    :box(shade) => box_svg(rect, shade)
    :marker(shade) => marker_svg(rect, shade)
  }
}

// A frame just outside the mark, in the gap around it.
pub fn Mark.outline(self, rect: Rect) -> Html {
  (x, y) = rect.center()
  (width, height) = match self {
    :box(_) => (rect.width + 3.0, rect.height + 3.0)
    :marker(_) => (marker_gap + 4.0, marker_gap + 4.0)
  }

  "<rect id='strongest' x='{px(x - width / 2.0)}' y='{px(y - height / 2.0)}' width='{px(width)}' height='{px(height)}' fill='none' stroke='#111111' stroke-width='2'/>"
}

// The size isn't rounded, or a thin tile would have the wrong area.
fn box_svg(rect: Rect, shade: Shade) -> Html {
  dashes = if shade is :white { "3 2" } else { "none" }
  "<rect x='{px(rect.x)}' y='{px(rect.y)}' width='{rect.width}' height='{rect.height}' fill='{shade.fill}' stroke='{shade.edge}' stroke-width='0.6' stroke-dasharray='{dashes}'/>"
}

// An unfilled ring, on the line to which the tile has shrunk.
fn marker_svg(rect: Rect, shade: Shade) -> Html {
  (x, y) = rect.center()
  weight = if shade is :gray | :white { 1.1 } else { 2.0 }
  radius = (marker_gap - weight) / 2.0 - 0.2
  "<circle cx='{px(x)}' cy='{px(y)}' r='{px(radius)}' fill='none' stroke='{shade.edge}' stroke-width='{weight}' pointer-events='all'/>"
}

test "an empty combination is an unfilled ring, even when it's a surprise" {
  rect = Rect { x: 10.0, y: 20.0, width: 0.0, height: 30.0 }
  svg = mark_for(Tile(0, each(0.0, 3.0, 50.0), 5.0)).svg(rect).into_text()
  expect svg.starts_with("<circle cx='10' cy='35' ") and svg.contains("fill='none'")
  expect mark_for(Tile(0, 50.0, 5.0)) == :marker(:dark_orange)
}
