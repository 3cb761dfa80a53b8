// Summed-area tables in any dimension: exact totals for any box in a grid, read from its corners.

pub module

import big

part summable
