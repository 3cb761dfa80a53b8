// Shows what a grid's running totals are once an axis has grown.
//
// At that axis, each block has `kept` old cells and then `added` new ones. These proofs name a cell
// by its block, and by `inner`, its position within that.

part of summedarea

// The position in a block of the last old cell that's at or before `inner`, along the axis.
spec fn last_old(kept: Int, width: Int, inner: Int) -> Int {
  decreases inner
  claim if 0 < width <= kept and inner >= 0 { 0 <= result < kept }

  if 0 < width <= kept <= inner { last_old(kept, width, inner - width) } else { inner }
}

// One of the grown table's running totals, from the old ones and those of the new cells alone.
spec fn lengthened(sums: [Int], more: [Int], kept: Int, added: Int, width: Int, cell: Int) -> Int {
  if kept + added <= 0 { return 0 }
  (block, inner) = (cell / (kept + added), cell % (kept + added))
  item(sums, block * kept + last_old(kept, width, inner))
    + if inner < kept { 0 } else { item(more, block * added + inner - kept) }
}

proof fn block_is_lengthened(
  sums: [Int],
  more: [Int],
  kept: Int,
  added: Int,
  width: Int,
  block: Int,
) {
  spec to = block * (kept + added)

  require block >= 0, kept > 0, added >= 0

  claim every cell in to..to + kept + added {
    lengthened(sums, more, kept, added, width, cell)
      == item(sums, block * kept + last_old(kept, width, cell - to))
        + if cell < to + kept { 0 } else { item(more, block * added + cell - to - kept) }
  }
}
