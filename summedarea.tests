// Tests of the package's private choices. Those of what a caller sees are in tests/.

// On this grid, nine single cells are many.
const shape = [2, 2, 2, 2]

fn way_for(table: Table<Int>, singles: Size, boxes: Size, value: Int = 1) -> Way {
  cell = Addition { low: [0, 0, 0, 0], high: [1, 1, 1, 1], value }
  box = Addition { ..cell, high: shape }
  table.choose_way(List.filled(singles, cell) + List.filled(boxes, box))
}

test "a batch's single cells are added as cells if they are many" {
  table = Table<Int>.new(shape, List.filled(16, 1))
  expect way_for(table, singles: 0, boxes: 0) is :nothing
  expect way_for(table, singles: 8, boxes: each(0, 1)) is :as_boxes
  expect way_for(table, singles: 9, boxes: 0) is :as_cells
  expect way_for(table, singles: 9, boxes: 1) is :cells_then_boxes
}

test "a blank table takes a few single cells as cells, unless one is huge or has a box beside it" {
  table = Table<Int>.zeros(shape)
  expect way_for(table, singles: 1, boxes: 0) is :as_cells
  expect way_for(table, singles: 1, boxes: 0, value: Int.max_value()) is :as_boxes
  expect way_for(table, singles: 1, boxes: 1) is :as_boxes
}
