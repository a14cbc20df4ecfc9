// Splits a rectangle by each question in turn, across and then down.
//
// A gap is never taken out of the block that it divides, since the tiles of a small block would
// then lose more of their area than those of a large one. The tiles are sized as if there were no
// gaps, and the gaps push them apart.
import ./grid { Grid }

// The tiles share a rectangle of this size, which grows if they'd be crowded.
const base_width = 760.0
const base_height = 520.0
const uncrowded_cells = 120.0

const narrow_gap = 3.0
pub const marker_gap = 8.0  // The gap that's needed for an empty combination's marker.
const gap_step = 3.0        // How much wider each split's gaps are than the next one's.

pub data Rect { x: F64, y: F64, width: F64, height: F64 }

pub fn Rect.center(self) -> (F64, F64) { (@x + @width / 2.0, @y + @height / 2.0) }

// The side of the plot on which a split's answers are named.
pub table Side | is_across: Bool | is_far: Bool {
  top          | true            | false
  left         | false           | false
  bottom       | true            | true
  right        | false           | true
}

// The stretch of a side that belongs to one answer.
pub data Span { position: Int, start: F64, length: F64 }

pub data Split {
  question: Int,
  side: Side,
  gap: F64,
  spans: List<Span> = [],  // The blocks that touch the side, in order.
}

pub type Layout {
  pub readonly width: F64,
  pub readonly height: F64,
  pub readonly rects: List<Rect>,  // One for each cell.
  pub readonly splits: List<Split>,
}

// The cells that share their answers to the questions that have been split so far.
data Block {
  cells: List<Int>,
  rect: Rect,  // Its size leaves out the gaps inside it.
  touches: List<Side>,
}

// `order` has each question once, with the first to be split first.
pub fn Layout.new(grid: Grid, counts: [Size], order: [Int]) -> Layout {
  require counts.size == grid.cell_count, order.size == grid.sizes.size
  require counts.any(count => count > 0)

  last_gap = if counts.has(0) { marker_gap } else { narrow_gap }
  splits = List.filled_by(order.size, depth => Split {
    question: order[depth],
    side: Side.all[depth % 4],
    gap: last_gap + gap_step * F64(order.size - 1 - depth),
  })

  zoom = max(1.0, F64(grid.cell_count) / uncrowded_cells).sqrt()
  whole = Rect { x: 0.0, y: 0.0, width: base_width * zoom, height: base_height * zoom }
  var layout = Layout {
    width: whole.width + total_gap(grid, splits, is_across: true),
    height: whole.height + total_gap(grid, splits, is_across: false),
    rects: List.filled(grid.cell_count, whole),
    splits,
  }

  cells = List.filled_by(grid.cell_count, cell => cell)
  layout.divide(grid, counts, Block { cells, rect: whole, touches: Side.all }, depth: 0)
  layout
}

// Returns how much these splits add to a block's width, or else to its height. That's the same for
// every block, since empty combinations are laid out too.
fn total_gap(grid: Grid, splits: [Split], is_across: Bool) -> F64 {
  var total = 0.0
  for split in reverse splits {
    parts = F64(grid.sizes[split.question])
    if split.side.is_across == is_across { total = total * parts + split.gap * (parts - 1.0) }
  }

  total
}

fn Layout.divide(edit self, grid: Grid, counts: [Size], block: Block, depth: Int) {
  if depth == @splits.size {
    @rects[block.cells[0]] = block.rect
    return
  }

  question = @splits[depth].question
  side = @splits[depth].side
  parts = grid.sizes[question]
  inner_gap = total_gap(grid, @splits[depth + 1..], side.is_across)
  total = block.cells.sum(cell => counts[cell])

  var start = if side.is_across { block.rect.x } else { block.rect.y }
  for position, cells in block.cells.group_by(cell => grid.position(cell, question)) {
    // An empty block is already flat. Equal shares just spread its markers out.
    count = cells.sum(cell => counts[cell])
    share = if total == 0 { 1.0 / F64(parts) } else { F64(count) / F64(total) }
    rect = if side.is_across {
      Rect { ..block.rect, x: start, width: block.rect.width * share }
    } else {
      Rect { ..block.rect, y: start, height: block.rect.height * share }
    }

    length = inner_gap + if side.is_across { rect.width } else { rect.height }
    if block.touches.has(side) { @splits[depth].spans.push(Span { position, start, length }) }
    touches = block.touches.filter(edge => {
      edge.is_across == side.is_across or position == if edge.is_far { parts - 1 } else { 0 }
    })

    @divide(grid, counts, Block { cells, rect, touches }, depth + 1)
    start += length + @splits[depth].gap
  }
}
