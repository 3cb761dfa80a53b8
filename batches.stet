// Chooses how to add a batch of additions, and adds it.
//
// An entry is added as a cell or as a box. As a cell it takes one write, but the table has to be
// turned back into its cells and then accumulated again. As a box it takes up to 2^d corners.
// `choose_way` picks the first of these that applies to a batch:
//
// - `:nothing`, if the batch has no entries or the grid has no cells.
// - `:as_cells`, if every entry is a single cell, and either they are many or they are a blank
//   table's first load and can't overflow. `is_worth_restoring` says how many are many.
// - `:cells_then_boxes`, if many entries are single cells and some aren't. Only those others are
//   added as boxes.
// - `:as_boxes`, for any other batch. Even its single cells are added as boxes.
//
// The boxes are then swept or marked. `add_boxes` chooses which, once it has seen what they are:
//
// - They're swept (sweeps.stet) if they can't overflow and the grid `is_worth_sweeping`. That needs
//   room for a few slabs. Within a slab, `add_faces` chooses again.
// - Otherwise their corners are marked on a whole second grid (marks.stet).

part of summedarea

// A block of up to this many cells stays in the cache while its corners are marked.
const cached_cells = 1 << 17

// Sweeping along an axis keeps two slabs and makes a few calls for each. With fewer or narrower
// slabs than these, that costs more than marking the whole block.
const min_slabs = 4
const min_slab_cells = 64

type Way = nothing | as_cells | cells_then_boxes | as_boxes

// Whether an entry of the batch is added as a cell, and not as a box.
inline fn Way.is_cell<T: Summable>(self, entry: Addition<T>) -> Bool {
  self is :as_cells or (self is :cells_then_boxes and is_one_cell(entry.low, entry.high))
}

// This also refuses a batch that doesn't fit. A large batch is slow to read, so one pass does both.
fn Table.choose_way(self, batch: [Addition<T>]) -> Way fails BatchError {
  claim succeeds == all_fit(@shape, batch)
  claim if fails BatchError { entry, reason } {
    0 <= entry < batch.size
      and is_box_fault(reason, @shape, batch[entry].low, batch[entry].high)
      and all_fit(@shape, batch[..entry])
  }

  claim if succeeds { result.suits(@shape, batch) }

  var is_first_load = @derived.is_blank, singles: Size = 0
  for entry, addition in batch {
    invariant if singles == entry {
      every earlier in batch[..entry] { is_single_cell(@shape, earlier.low, earlier.high) }
    }

    check_box(@shape, addition.low, addition.high) catch reason {
      fail BatchError { entry, reason }
    }

    is_single = is_one_cell(addition.low, addition.high)
    singles += Int(is_single)
    is_first_load =
      is_first_load and is_single and is_safe_in_any_order(addition.value, 1, batch.size)
  }

  if batch.is_empty() or @sums.is_empty() { return :nothing }
  if not is_first_load and not is_worth_restoring(@shape, @sums.size, singles) { return :as_boxes }
  if singles == batch.size { :as_cells } else { :cells_then_boxes }
}

// In d dimensions a single cell has up to 2^d corners. It takes just one write if the table is
// turned back into its `count` cells and then accumulated again, but that takes 2d sweeps.
fn is_worth_restoring(shape: [Int], count: Size, singles: Size) -> Bool {
  proved require has_cells(shape), count == volume(shape, 0) <= max_cells

  proof long_axes_are_few(shape, 0)
  dimensions = shape.count(size => size > 1)
  singles > (2 * dimensions * count) >> dimensions
}

// A block that fits the cache is only swept if that skips most of its slabs' marking.
fn is_worth_sweeping(axes: [Axis], face_count: Size) -> Bool {
  proved require block_size(axes) <= max_cells

  axis = axes.first() else return false
  axis.size >= min_slabs
    and axis.width >= min_slab_cells
    and (axis.size * axis.width > cached_cells or 2 * face_count <= axis.size)
}

// If this holds for every entry, no sum of what a batch puts in the cells can overflow. The 1
// leaves room to negate such a sum.
inline fn is_safe_in_any_order<T: Summable>(value: T, cells: Int, entries: Size) -> Bool {
  T.multiple_fits(value, i128(cells) * (entries + 1))
}

// Adds the entries that `way` takes as cells.
fn Table.add_cells(edit self, batch: [Addition<T>], way: Way) {
  spec before = old @cells.amounts

  proved require has_cells(@shape), all_fit(@shape, batch), way.suits(@shape, batch)
  claim @shape == old @shape
  claim @cells.amounts == after_batch(before, @shape, way.cell_entries(@shape, batch))

  // A table of zeros is its own grid.
  proof if @derived.is_blank { zeros_are_their_own_table(before, @shape) }
  if not @derived.is_blank { restore_grid(edit @sums, @shape, @cells) }
  write_cells(edit @sums, @shape, batch, way)
  @cells = proof_only(Cells { amounts: amounts_of(@sums) })
  accumulate(edit @sums, @shape, 0)
  @derived.update(:new_values, @shape, edit @sums)
}

fn write_cells<T: Summable>(edit cells: [T], shape: [Int], batch: [Addition<T>], way: Way) {
  spec before = amounts_of(old cells)

  proved require has_cells(shape), cells.size == volume(shape, 0)
  proved require all_fit(shape, batch), way.suits(shape, batch)
  claim amounts_of(cells) == after_batch(before, shape, way.cell_entries(shape, batch))

  for done, entry in batch {
    invariant every cell in 0..cells.size {
      cells[cell].amount()
        == before[cell] + added_to(cell, shape, way.cell_entries(shape, batch[..done]))
    }

    if batch.get(done + 16) is some(later) and way.is_cell(later) {
      cells.prefetch(position(shape, later.low))
    }

    if not way.is_cell(entry) { continue }
    at = position(shape, entry.low)
    prove every cell in 0..cells.size {
      covers(shape, entry.low, entry.high, 0, cell) == (cell == at)
    } by {
      single_cell_is_covered(shape, entry.low, entry.high, 0, cell)
    }

    cells[at] = cells[at].plus(entry.value)
  }
}

// Adds the entries that `way` takes as boxes. Sweeping works out the difference between two slabs'
// rates, which can overflow where no running total does, so huge values are always marked.
fn Table.add_boxes(edit self, batch: [Addition<T>], way: Way) {
  spec boxes = way.box_entries(old @shape, batch)
  spec amounts = after_batch(old @cells.amounts, old @shape, boxes)

  proved require has_cells(@shape), all_fit(@shape, batch), way.suits(@shape, batch)
  claim @shape == old @shape and @cells.amounts == amounts

  proof tables_add(amounts, @cells.amounts, additions(@shape, boxes), @shape)
  axes = long_axes(@shape, @sums.size)
  var (faces, is_safe) = faces_of(@shape, axes, batch, way)
  var scratch = List<T>()
  if is_safe and is_worth_sweeping(axes, faces.size) {
    // Taking the faces frees them, and the sweeps within each slab may keep as many again. They get
    // a few more, in proportion to a slab, so that a batch of a few boxes isn't short of room.
    room = faces.size + axes[0].width / min_slab_cells
    ends = ends_by_slab(axes[0], faces.take())
    _ = sweep(edit @sums, axes, ends, room, edit scratch)
  } else {
    add_by_marking(edit @sums, axes, faces, edit scratch)
  }

  @cells = proof_only(Cells { amounts })
  @derived.update(:new_values, @shape, edit @sums)
}

// Makes a face of each of those boxes that has cells, and says whether they're safe in any order.
fn faces_of<T: Summable>(
  shape: [Int],
  axes: [Axis],
  batch: [Addition<T>],
  way: Way,
) -> (List<Face<T>>, Bool) {
  proved require has_cells(shape), volume(shape, 0) <= max_cells
  proved require are_long_axes(axes, shape, shape.size), is_packed(axes)
  proved require all_fit(shape, batch), way.suits(shape, batch)
  claim are_within(patches_of(result.0), axes)
  claim stand_for(patches_of(result.0), axes, shape, way.box_entries(shape, batch))

  var faces = List<Face<T>>(), is_safe = true
  faces.reserve_exact(batch.size)
  proof zeros_are_their_own_table(additions(shape, batch[..0]), shape)
  for done, entry in batch {
    invariant are_within(patches_of(faces), axes)
    invariant stand_for(patches_of(faces), axes, shape, way.box_entries(shape, batch[..done]))

    if way.is_cell(entry) { continue }

    cells = box_volume(entry.low, entry.high, proof_only(shape))
    spec earlier = patches_of(faces)
    spec taken = way.box_entries(shape, batch[..done])
    prove way.box_entries(shape, batch[..done + 1]) == taken + [entry]
    if cells > 0 { faces.push(Face.of(entry, axes)) }
    proof if cells > 0 {
      one_more_stands_for(earlier, patch_of(faces[faces.size - 1]), axes, shape, taken, entry)
    } else {
      empty_box_adds_nothing(shape, taken, entry)
    }

    is_safe &= is_safe_in_any_order(entry.value, cells, batch.size)
  }

  (faces, is_safe)
}
