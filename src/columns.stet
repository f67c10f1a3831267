// Microcode as numbers.
//
// A row is a list of numbers, which are its columns: a code for each field, and then its
// successor's step and target.
import ./fields { Field, is_grouping, total_digits }
import ./microcode { Microcode, Row, step_number, target_number }
import ./rom { Width, max_width, widest }

// What a column holds. A field is known by its number.
pub type Role = field(Size) | step | target

pub fn column_count(field_count: Size) -> Int { field_count + 2 }

// Returns which of a row's columns has this role.
pub inline fn Role.index(self, field_count: Size) -> Int {
  match self {
    :field(number) => number
    :step => field_count
    :target => field_count + 1
  }
}

// Returns the role of each column, in order.
pub fn roles(field_count: Size) -> List<Role> {
  claim result.size == column_count(field_count)
  claim every index, role in result { role.index(field_count) == index }

  List.filled_by(field_count, number => Role.field(number)) + [Role.step, Role.target]
}

// One number from every row.
pub type Column { pub readonly values: List<Size>, pub readonly width: Width }
  claim every value in @values { value < 1 << @width }

fn Column.new(take values: List<Size>, width: Width) -> Column {
  proved require every value in values { value < 1 << width }

  Column { values, width }
}

// Returns a column that's as wide as its largest value needs.
pub fn Column.of(take values: List<Size>) -> Column {
  width = widest(values)
  Column { values, width }
}

pub spec fn total_width(columns: [Column]) -> Int { columns.sum(column => Int(column.width)) }

// Each column has a value for each row, and no size that's worked out from them can overflow. A row
// may also have a pointer to the second table, which is one more number of up to `max_width` bits.
pub spec fn are_countable(columns: [Column], row_count: Int) -> Bool {
  (every column in columns { column.values.size == row_count })
    and row_count <= 1 << 48
    and row_count * (total_width(columns) + max_width) <= 1 << 55
}

// Each column has the right number for each row, and together they're no wider than they have to
// be.
pub spec fn are_columns_of(columns: [Column], wide: Microcode, fields: [Field]) -> Bool {
  columns.size == column_count(fields.size)
    and total_width(columns) == total_digits(fields) + wide.successor_width()
    and (every column in columns { column.values.size == wide.rows.size })
    and every address, row in wide.rows {
      columns[Role.step.index(fields.size)].values[address] == step_number(row.successor)
        and columns[Role.target.index(fields.size)].values[address] == target_number(row.successor)
        and every index, field in fields {
          field.is_code_for(columns[index].values[address], row.signals)
        }
    }
}

pub fn columns_of(wide: Microcode, fields: [Field]) -> List<Column> {
  proved require wide.is_valid(), is_grouping(fields, wide)
  claim never panics
  claim are_columns_of(result, wide, fields)

  // The step and the target are a number each.
  claim wide.successor_width() <= 2 * max_width

  var columns = List<Column>()
  for done, field in fields {
    invariant columns.size == done and total_width(columns) == total_digits(fields[..done])
    invariant every index, column in columns {
      column.values.size == wide.rows.size and every address, row in wide.rows {
        fields[index].is_code_for(column.values[address], row.signals)
      }
    }

    columns.push(codes_of(field, wide.rows))
  }

  columns.push(Column.of(wide.steps()))
  columns.push(Column.of(wide.targets()))
  columns
}

fn codes_of(field: Field, rows: [Row]) -> Column {
  proved require field.suits(rows)
  claim never panics
  claim result.values.size == rows.size and result.width == field.digit_count()
  claim every address, row in rows { field.is_code_for(result.values[address], row.signals) }

  Column.new(rows.map(row => field.encode(row.signals)), field.width())
}
