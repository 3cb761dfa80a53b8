// Adds boxes to a block by marking their corners.

part of summedarea

// Accumulating the marks once gives what each cell gains, and doing it again gives what each
// running total gains.
fn add_by_marking<T: Summable>(
  edit sums: [T],
  axes: [Axis],
  faces: [Face<T>],
  edit marks: List<T>,
) {
  proved require is_layout(axes), sums.size == block_size(axes)
  proved require are_within(patches_of(faces), axes)
  claim has_gained(amounts_of(sums), amounts_of(old sums), axes, patches_of(faces))

  reset_to_zeros(edit marks, sums.size)
  mark_faces(edit marks, axes, faces)

  shape = axes.map(axis => Int(axis.size))
  proof layout_has_volume(axes, 0)
  spec gains = table_of(amounts_of(marks), shape)
  accumulate(edit marks, shape, 0)
  prove amounts_of(marks) == gains
  accumulate(edit marks, shape, 0)
  add_each(edit sums, marks)
}

// Readies a scratch list for its next use, in the memory that it has.
inline fn reset_to_zeros<T: Summable>(edit scratch: List<T>, size: Size) {
  scratch.clear()
  scratch.grow_to(size, T.zero())
}

// Marks faces on a line whose `cells` are kept too, and works its running totals out afresh from
// them. What a running total gains can overflow where its old and new values both fit.
fn add_to_line<T: Summable>(edit sums: [T], edit cells: [T], axes: [Axis], faces: [Face<T>]) {
  spec before = amounts_of(old sums)
  spec patches = patches_of(faces)

  require cells.size == sums.size
  proved require is_layout(axes), axes.size == 1, sums.size == block_size(axes)
  proved require are_within(patches, axes), is_line_table(before, amounts_of(cells))
  claim has_gained(amounts_of(sums), before, axes, patches)
  claim is_line_table(amounts_of(sums), amounts_of(cells))

  sums.fill(T.zero())
  mark_faces(edit sums, axes, faces)

  spec marks = amounts_of(sums)
  var gained = T.zero(), total = T.zero()
  for at in 0..sums.size {
    invariant gained.amount() == marks[..at].sum()
    invariant total.amount() == item(amounts_of(sums), at - 1)
    invariant every done in 0..at {
      sums[done].amount() == before[done] + total_gain(axes, patches, done)
        and sums[done].amount() == item(amounts_of(sums), done - 1) + cells[done].amount()
    }

    proof gain_along_a_line(marks, axes, patches, at)
    gained = gained.plus(sums[at])
    cells[at] = cells[at].plus(gained)
    total = total.plus(cells[at])
    sums[at] = total
  }
}

// Marks each face's corners in a block of zeros.
inline fn mark_faces<T: Summable>(edit marks: [T], axes: [Axis], faces: [Face<T>]) {
  proved require is_layout(axes), marks.size == block_size(axes)
  proved require are_within(patches_of(faces), axes)
  proved require every value in marks { value.amount() == 0 }
  claim are_marks_of(amounts_of(marks), axes, patches_of(faces))

  proof zeros_mark_nothing(amounts_of(marks), axes)

  proof layout_is_shallow(axes)
  var steps: [Size; max_long_axes] = [0; max_long_axes]
  for done, face in faces {
    invariant are_marks_of(amounts_of(marks), axes, patches_of(faces)[..done])

    spec patch = patch_of(face)
    proof corners_are_in_block(patch, axes, 0)
    var count = 0, first = 0
    for at, axis in axes {
      invariant 0 <= count <= at and first >= 0
      invariant steps[..count] + patch.steps(axes[at..]) == patch.steps(axes)
      invariant first + patch.first_corner(axes[at..]) == patch.first_corner(axes)

      proof corners_are_in_block(patch, axes, at + 1)
      proof inner_block_is_smaller(axes, at)
      (low, high) = face.low_and_high(axis)
      prove 0 <= low < high <= axis.size and axis.size * axis.width <= marks.size

      // A corner past the grid's edge needs no mark, so its step is overwritten.
      steps[count] = (high - low) * axis.width
      count += Int(high < axis.size)
      first += low * axis.width
    }

    // The least Int has no negation, so a value is only negated if some corner needs that.
    opposite = if count > 0 { face.value.negated() } else { T.zero() }
    spec unmarked = amounts_of(marks)
    mark_corners(edit marks, steps[..count], first, face.value, opposite)
    proof one_more_is_marked(amounts_of(marks), unmarked, axes, patches_of(faces)[..done], patch)
  }
}

// Marks the corner at `at`, and each that some of the steps lead to. Each step flips the sign.
fn mark_corners<T: Summable>(edit marks: [T], steps: [Size], at: Size, value: T, opposite: T) {
  proved require steps.is_empty() or opposite.amount() == -value.amount()
  proved require at + steps.sum() < marks.size
  decreases steps.size
  claim is_marked(amounts_of(marks), amounts_of(old marks), steps, at, value.amount())

  match steps.size {
    0 => marks[at] = marks[at].plus(value)
    1 => mark_1(edit marks, steps, at, value, opposite)
    2 => mark_2(edit marks, steps, at, value, opposite)
    3 => mark_3(edit marks, steps, at, value, opposite)
    else => {
      // allow(deep-input): there are at most `max_long_axes` levels.
      mark_corners(edit marks, steps[1..], at, value, opposite)
      mark_corners(edit marks, steps[1..], at + steps[0], opposite, value)
    }
  }
}

inline fn mark_1<T: Summable>(edit marks: [T], steps: [Size], at: Int, value: T, opposite: T) {
  proved require steps.size >= 1, opposite.amount() == -value.amount()
  proved require at >= 0, at + steps[..1].sum() < marks.size
  claim is_marked(amounts_of(marks), amounts_of(old marks), steps[..1], at, value.amount())

  marks[at] = marks[at].plus(value)
  marks[at + steps[0]] = marks[at + steps[0]].plus(opposite)
}

inline fn mark_2<T: Summable>(edit marks: [T], steps: [Size], at: Int, value: T, opposite: T) {
  proved require steps.size >= 2, opposite.amount() == -value.amount()
  proved require at >= 0, at + steps[..2].sum() < marks.size
  claim is_marked(amounts_of(marks), amounts_of(old marks), steps[..2], at, value.amount())

  mark_1(edit marks, steps, at, value, opposite)
  mark_1(edit marks, steps, at + steps[1], opposite, value)
}

inline fn mark_3<T: Summable>(edit marks: [T], steps: [Size], at: Int, value: T, opposite: T) {
  proved require steps.size >= 3, opposite.amount() == -value.amount()
  proved require at >= 0, at + steps[..3].sum() < marks.size
  claim is_marked(amounts_of(marks), amounts_of(old marks), steps[..3], at, value.amount())

  mark_2(edit marks, steps, at, value, opposite)
  mark_2(edit marks, steps, at + steps[2], opposite, value)
}
