import summedarea { Addition, Table }
import ./drawing { SmallShape, pick_shape, random_box, shapes_for_each_path }
import ./model { boxes, expect_same_cells, expect_some_totals, random_grid }
import ./shorthand { all_cells, one_to_six }

test "a cropped table has just the box, from the origin" {
  var table = Table<Int>.new([3, 5], [1, 2, 3, 10, 20, 4, 5, 6, 30, 40, 7, 8, 9, 50, 60])
  table.crop([1, 2], [3, 4])
  expect table.shape == [2, 2]
  expect all_cells(table) == [6, 30, 9, 50]
  expect table.total([0, 0], [3, 2]) fails :out_of_range(0)

  table.add([Addition { low: [0, 1], high: [2, 2], value: 100 }])
  expect all_cells(table) == [6, 130, 9, 150]
}

test "a grid with no axes keeps its cell when it's cropped" {
  var table = Table<Int>.new([], [7])
  table.crop([], [])
  expect table.read([], []) == [7]
}

test "cropping refuses a box as a total does, and changes nothing" {
  var table = one_to_six()
  expect table.crop([1, 2], [2, 1]) fails :reversed(1)
  expect table.crop([0, 4], [0, 4]) fails :out_of_range(1)
  expect table.crop([0], [1]) fails :wrong_dimensions
  expect table.crop([Int.min_value(), 0], [Int.max_value(), 1]) fails :out_of_range(0)
  expect table.shape == [2, 3] and all_cells(table) == [1, 2, 3, 4, 5, 6]
}

test "cropping to any box leaves its cells" (shape: SmallShape) {
  set_time_limit(120s)
  whole = random_grid(shape)
  for box in boxes(whole.shape) {
    var table = whole.table(), grid = copy whole
    table.crop(box.low, box.high)
    grid.crop(box.low, box.high)
    expect_same_cells(table, grid)
  }
}

test "cropping is right on long axes and in many dimensions" (pick: u8) {
  var grid = random_grid(pick_shape(shapes_for_each_path, pick))
  var table = grid.table()
  box = random_box(grid.shape)
  table.crop(box.low, box.high)
  grid.crop(box.low, box.high)
  expect_same_cells(table, grid)
  expect_some_totals(table, grid)
}

test "cropping to an empty box keeps its sizes, however long they are" {
  long = Int.max_value()
  var table = Table<Int>.zeros([long, long, 0])
  table.crop([1, 2, 0], [long, long, 0])
  expect table.shape == [long - 1, long - 2, 0]
}
