// Puts the mosaic together as SVG.
import markup
import ./analysis { Analysis }
import ./axes
import ./captions
import ./layout { Layout }
import ./marks { mark_for, px, shade_for }
import ./surprise
import ./wording

const margin = 28.0
const spacing = 18.0
const count_size = 11.0

pub fn as_svg(analysis: Analysis, order: [Int]) -> Text {
  layout = Layout(analysis.crosstab.grid, analysis.tiles.map(tile => tile.count), order)
  tiles = List.filled_by(layout.rects.size, cell => tile_svg(analysis, layout, order, cell))
  labels = axes.draw(layout, analysis.crosstab.questions)
  outline: Html = if surprise.strongest(analysis.tiles) is some(cell) {
    mark_for(analysis.tiles[cell]).outline(layout.rects[cell])
  } else {
    ""
  }

  left = (margin + labels.room_on(:left)).ceil()
  width = (left + layout.width + labels.room_on(:right) + margin).ceil()
  heading = captions.heading(analysis, order, width - 2.0 * margin)
  legend = captions.legend(analysis, width - 2.0 * margin)
  top = (margin + heading.height + spacing + labels.room_on(:top)).ceil()
  legend_top = (top + layout.height + labels.room_on(:bottom) + spacing).ceil()
  height = (legend_top + legend.height + margin).ceil()
  svg: Html = """
    <svg xmlns='http://www.w3.org/2000/svg' width='{width}' height='{height}' viewBox='0 0 {width} {height}' font-family='Helvetica, Arial, sans-serif'>
    <rect width='100%' height='100%' fill='#ffffff'/>
    <g transform='translate({margin} {margin})'>
    {heading.parts}</g>
    <g transform='translate({left} {top})'>
    <g id='tiles' font-size='{count_size}' text-anchor='middle'>
    {tiles}</g>
    {outline}
    {labels.svg}
    </g>
    <g transform='translate({margin} {legend_top})'>
    {legend.parts}</g>
    </svg>

    """
  svg.xml()
}

// Draws a tile, with a tooltip, and with its count if there's room.
fn tile_svg(analysis: Analysis, layout: Layout, order: [Int], cell: Int) -> Html {
  tile = analysis.tiles[cell]
  rect = layout.rects[cell]
  (x, y) = rect.center()
  count = tile.count.with_commas()
  has_room =
    rect.width >= F64(count.size) * count_size * 0.6 + 3.0 and rect.height >= count_size + 1.0
  label: Html = if tile.count > 0 and has_room {
    "<text x='{px(x)}' y='{px(y)}' dy='0.35em' fill='{shade_for(tile.verdict).ink}'>{count}</text>"
  } else {
    ""
  }

  tooltip = [
    wording.combination(analysis.crosstab, order, cell),
    wording.numbers(analysis, cell),
    Text(tile.verdict.label),
  ]
  "<g><title>{tooltip.join("\n")}</title>{mark_for(tile).svg(rect)}{label}</g>\n"
}
