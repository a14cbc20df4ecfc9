// Why a cell's number and its answers determine each other.
part of grid

// Whether the cells that have these answers to the first questions are a run from `start`.
spec fn Grid.starts_block(self, start: Int, positions: [Int]) -> Bool {
  if positions.size > @sizes.size { return false }
  length = combinations(@sizes[positions.size..])
  start % length == 0
    and 0 <= start <= @cell_count - length
    and every cell in start..start + length {
      every question, position in positions {
        cell / @strides[question] % @sizes[question] == position
      }
    }
}

// Answering one more question picks a shorter run inside the block.
proof fn narrow_block(grid: Grid, start: Int, positions: [Int], question: Int) {
  require grid.are_answers(positions), 0 <= question < positions.size
  require grid.starts_block(start, positions[..question])
  claim grid.starts_block(
    start + positions[question] * grid.strides[question],
    positions[..question + 1],
  )

  stride = grid.strides[question]
  size = grid.sizes[question]
  position = positions[question]
  prove every cell in start + position * stride..start + position * stride + stride {
    cell / stride % size == position
  } by {
    digit_of(cell, start, size, stride, position)
  }
}

// A cell is a number whose digits are positions, and each question has its own base.
proof fn digit_of(cell: Int, start: Int, size: Int, stride: Int, position: Int) {
  require stride >= 1, 0 <= position < size, start >= 0, start % (size * stride) == 0
  require start + position * stride <= cell < start + position * stride + stride
  claim cell / stride % size == position
  claim (start + position * stride) % stride == 0
  claim 0 <= position * stride <= size * stride - stride

  blocks = start / (size * stride)
  prove cell / stride == blocks * size + position
}

// Cells that agree on the first questions are in the same run.
proof fn same_block(grid: Grid, a: Int, b: Int, depth: Int) {
  require 0 <= a < grid.cell_count, 0 <= b < grid.cell_count, 0 <= depth <= grid.sizes.size
  require every question in 0..depth { grid.position(a, question) == grid.position(b, question) }
  claim a / combinations(grid.sizes[depth..]) == b / combinations(grid.sizes[depth..])

  if depth > 0 {
    same_block(grid, a, b, depth - 1)
    stride = grid.strides[depth - 1]
    size = grid.sizes[depth - 1]
    prove a / stride / size == a / (size * stride)
    prove b / stride / size == b / (size * stride)
  }
}
