import random
import ./grid { AnswerCount }
import ./helpers { grid_of }

type FewAnswers = Size where 1 <= it <= 3
type Shape = List<FewAnswers> where 1 <= it.size <= 5

// Lays out a table in a random order, with counts that are empty, small or huge.
fn with_layout(shape: Shape, seed: u64, check: fn(List<Size>, Layout)) {
  grid = grid_of(shape.map(size => AnswerCount(size)))
  var rng = random.new(seed)
  var counts =
    List.filled_by(grid.cell_count, _ => Size(rng.below([1, 3, 50, 1_000_000][rng.below(4)])))
  counts[rng.below(counts.size)] += 1
  var order = List.filled_by(shape.size, question => question)
  rng.shuffle(edit order)
  check(counts, Layout(grid, counts, order))
}

test "each tile's area is its count, on one scale" (shape: Shape, seed: u64) {
  with_layout(shape, seed, (counts, layout) => {
    var total_area = 0.0
    for rect in layout.rects { total_area += rect.width * rect.height }
    expect total_area > 100_000.0
    for cell, rect in layout.rects {
      wanted = total_area * F64(counts[cell]) / F64(counts.sum())
      expect (rect.width * rect.height - wanted).abs() <= wanted * 1e-12
    }
  })
}

test "tiles stay inside the plot, and far enough apart for markers" (shape: Shape, seed: u64) {
  with_layout(shape, seed, (counts, layout) => {
    needed = if counts.has(0) { marker_gap } else { narrow_gap }
    for cell, a in layout.rects {
      expect a.x >= 0.0 and a.x + a.width <= layout.width + 1e-9
      expect a.y >= 0.0 and a.y + a.height <= layout.height + 1e-9
      for b in layout.rects[..cell] {
        across = max(b.x - (a.x + a.width), a.x - (b.x + b.width))
        down = max(b.y - (a.y + a.height), a.y - (b.y + b.height))
        expect max(across, down) >= needed - 1e-9
      }
    }
  })
}

test "the first question splits across, and the second down" {
  layout = Layout(grid_of([2, 2]), [1, 3, 1, 3], order: [1, 0])
  expect layout.rects == [
    Rect { x: 0.0, y: 0.0, width: 190.0, height: 260.0 },
    Rect { x: 196.0, y: 0.0, width: 570.0, height: 260.0 },
    Rect { x: 0.0, y: 263.0, width: 190.0, height: 260.0 },
    Rect { x: 196.0, y: 263.0, width: 570.0, height: 260.0 },
  ]
}

test "each split's spans line up with the tiles along its side" {
  counts = List.filled_by(16, cell => Size(cell * cell + 1))
  layout = Layout(grid_of([2, 2, 2, 2]), counts, order: [0, 1, 2, 3])
  first_cells: List<List<Int>> = [[0, 8], [0, 4], [4, 6, 12, 14], [10, 11, 14, 15]]
  for depth, split in layout.splits {
    rects = first_cells[depth].map(cell => layout.rects[cell])
    expect split.spans.map(span => span.start)
      == rects.map(rect => if depth % 2 == 0 { rect.x } else { rect.y })
    expect split.spans.map(span => span.position) == List.filled_by(rects.size, at => at % 2)
  }
}
