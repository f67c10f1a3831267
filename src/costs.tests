// A slow, plain model of what a second table costs, which finds the best by trying every choice. It
// shares nothing with the searches or the store, and only reads the columns.
import ./chips { Chip }
import ./columns { Column }

pub data Shape { word_count: Int, word_width: Int }

// With no chip, `chip_count` is 0.
pub data Cost { chip_count: Int, bit_count: Int }

pub Cost is Ordered

pub fn cost_of(tables: [Shape], chip: Chip?) -> Cost {
  Cost {
    chip_count: chip.map(kind => tables.sum(table => count_chips(table, kind))) else 0,
    bit_count: tables.sum(table => table.word_count * table.word_width),
  }
}

// Counts a chip wherever one starts.
fn count_chips(table: Shape, chip: Chip) -> Int {
  List.filled_by(table.word_count, word => Int(word % chip.word_count == 0)).sum()
    * List.filled_by(table.word_width, bit => Int(bit % chip.word_width == 0)).sum()
}

// Both tables, with the columns that have been placed so far. `pointers` has one for each row.
type Tables { pointers: List<Int>, word_count: Int = 1, kept_width: Int = 0, moved_width: Int = 0 }

fn Tables.empty(columns: [Column]) -> Tables {
  Tables { pointers: List.filled(columns[0].values.size, 0) }
}

fn Tables.with_column(self, column: Column, is_moved: Bool) -> Tables {
  if not is_moved {
    return Tables { ..self, kept_width: @kept_width + column.width }
  }

  // Two rows go on sharing a word only if they agree in this column too.
  var words = Map<(Int, Int), Int>(), pointers = List<Int>()
  for row, pointer in @pointers {
    pointers.push(words.get_or_insert((pointer, column.values[row]), words.size))
  }

  Tables { ..self, pointers, word_count: words.size, moved_width: @moved_width + column.width }
}

fn Tables.shapes(self) -> List<Shape> {
  pointer_width = u64(@word_count - 1).bit_width()
  [
    Shape { word_count: @pointers.size, word_width: @kept_width + pointer_width },
    Shape { word_count: @word_count, word_width: @moved_width },
  ]
}

// Returns the shapes of the first table and the second.
pub fn shapes_for(columns: [Column], is_moved: [Bool]) -> List<Shape> {
  var tables = Tables.empty(columns)
  for index, column in columns { tables = tables.with_column(column, is_moved[index]) }
  tables.shapes()
}

// Returns the cost of each way to place these columns, with none moved first.
fn all_costs(tables: Tables, columns: [Column], chip: Chip?) -> List<Cost> {
  column = columns.first() else return [cost_of(tables.shapes(), chip)]
  all_costs(tables.with_column(column, false), columns[1..], chip)
    + all_costs(tables.with_column(column, true), columns[1..], chip)
}

// With a chip, two levels are only bought if they save both chips and bits.
fn bought(cost: Cost, one_level: Cost, chip: Chip?) -> Cost {
  saves_both = cost.chip_count < one_level.chip_count and cost.bit_count < one_level.bit_count
  if chip is none or saves_both { cost } else { one_level }
}

pub fn cost_for(columns: [Column], is_moved: [Bool], chip: Chip? = none) -> Cost {
  one_level = cost_of(shapes_for(columns, List.filled(columns.size, false)), chip)
  bought(cost_of(shapes_for(columns, is_moved), chip), one_level, chip)
}

pub fn least_cost(columns: [Column], chip: Chip? = none) -> Cost {
  costs = all_costs(Tables.empty(columns), columns, chip)
  costs.map(cost => bought(cost, costs[0], chip)).min() else panic("moving nothing is a choice")
}
