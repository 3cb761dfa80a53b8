// Two uses of the package: local brightness in an image, and a sales report.

import summedarea { Addition, Summable, Table }

const rows = 4
const columns = 6

// The mean of a pixel and its neighbors. A box has to fit the grid, so the window is cut off at the
// image's edges.
fn brightness(image: Table<Int>, row: Int, column: Int) -> Int {
  (top, bottom) = (max(row - 1, 0), min(row + 2, rows))
  (left, right) = (max(column - 1, 0), min(column + 2, columns))
  image.total([top, left], [bottom, right]) / ((bottom - top) * (right - left))
}

fn show_brightness() {
  var pixels = List.filled(rows * columns, 0)
  pixels[1 * columns + 2] = 180
  pixels[2 * columns + 3] = 90
  image = Table.new([rows, columns], pixels)

  Console.print("Local brightness around two stars:")
  for row in 0..rows {
    means = List.filled_by(columns, column => "{brightness(image, row, column)}".pad_start(3))
    Console.print(means.join(""))
  }
}

// With a value type of our own, one table totals both the orders and the money.
data Sales { orders: Int, dollars: Int }

Sales is Summable {
  fn zero() -> Sales { Sales { orders: 0, dollars: 0 } }
  fn negated(self) -> Sales { Sales { orders: -@orders, dollars: -@dollars } }

  fn plus(self, other: Sales) -> Sales {
    Sales { orders: @orders + other.orders, dollars: @dollars + other.dollars }
  }

  // This is optional. No two values have the same amount, so the package's claims cover both
  // fields.
  spec fn amount(self) -> Int { @orders * (1 << 64) + @dollars }
}

const days = 31
const ages = 120
const prices = 100

fn sale(day: Int, age: Int, price: Int) -> Addition<Sales> {
  value = Sales { orders: 1, dollars: price }
  Addition { low: [day, age, price], high: [day + 1, age + 1, price + 1], value }
}

fn print_sales(title: Str, sales: Sales) {
  Console.print("{title}: {sales.orders} orders, ${sales.dollars}")
}

fn show_sales() {
  var sales = Table<Sales>.zeros([days, ages, prices])
  sales.add([sale(0, 24, 15), sale(2, 61, 80), sale(5, 29, 55), sale(12, 19, 70)])
  print_sales("Priced $50 and up", sales.total([0, 0, 50], [days, ages, prices]))
  print_sales("First week, ages 18 to 29", sales.total([0, 18, 0], [7, 30, prices]))

  // One entry records a 27-year-old's $4 order on every day of the month.
  coffee = Addition { low: [0, 27, 4], high: [days, 28, 5], value: Sales { orders: 1, dollars: 4 } }
  sales.add([coffee])
  print_sales("With a daily coffee", sales.total([0, 18, 0], [7, 30, prices]))

  sales.add([coffee.negated()])
  print_sales("After its refund", sales.total([0, 18, 0], [7, 30, prices]))
}

fn main() {
  show_brightness()
  show_sales()
}
