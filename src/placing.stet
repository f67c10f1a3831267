// Puts columns into the two tables.
//
// Each column is either in the row's own word of the first table, or in a word of the second table,
// which the row points to and may share with others.
import ./columns { Column, are_countable, total_width }
import ./rom { Rom, Slot, max_width, widest }

pub type Level = first | second
pub data Place { level: Level, slot: Slot }

pub data Tables { places: List<Place>, pointer: Slot, first: Rom, second: Rom }

// Each column, and each word that's pointed to, is inside a table whose bits are counted.
pub spec fn are_in_bounds(places: [Place], pointer: Slot, first: Rom, second: Rom) -> Bool {
  first.has_room_for(pointer)
    and (every place in places {
      if place.level is :first {
        first.has_room_for(place.slot)
      } else {
        second.has_room_for(place.slot)
      }
    })
    and every address in 0..first.word_count { first.number(address, pointer) < second.word_count }
}

// What the tables hold for one column of a row.
pub spec fn number_in(place: Place, address: Int, pointer: Slot, first: Rom, second: Rom) -> Int {
  opaque
  match place.level {
    :first => first.number(address, place.slot)
    :second => second.number(first.number(address, pointer), place.slot)
  }
}

// Stores any columns, each in the level that was chosen for it.
pub fn Tables.of(columns: [Column], is_moved: [Bool], row_count: Size) -> Tables {
  require is_moved.size == columns.size
  proved require are_countable(columns, row_count)
  claim never panics

  // At worst no word is shared, and each row has all of its columns and the widest pointer.
  claim result.first.word_count * result.first.word_width
      + result.second.word_count * result.second.word_width
    <= row_count * (total_width(columns) + max_width)

  claim result.places.size == columns.size and result.first.word_count == row_count
  claim are_in_bounds(result.places, result.pointer, result.first, result.second)
  claim every index, column in columns {
    every address, value in column.values {
      number_in(result.places[index], address, result.pointer, result.first, result.second) == value
    }
  }

  claim every index, place in result.places { (place.level is :second) == is_moved[index] }
  claim result.places.sum(place => Int(place.slot.width)) == total_width(columns)
  claim is_moved.has(true)
    or (result.first.word_width == total_width(columns) and result.second.word_width == 0)

  layout = lay_out(columns, is_moved)
  shared = share(List.filled_by(row_count, address => moved_part(columns, is_moved, address)))
  prove if not is_moved.has(true) { shared.words.size <= 1 } by {
    prove every word in shared.words {
      word.size == columns.size and every number in word { number == 0 }
    }
  }

  pointer = Slot { offset: layout.first_width, width: widest(shared.pointers) }

  var first = Rom.new(row_count, pointer.end())
  var second = Rom.new(shared.words.size, layout.second_width)
  first.put_column(pointer, shared.pointers)
  for index, column in columns {
    invariant every address, value in shared.pointers { first.number(address, pointer) == value }
    invariant every done in 0..index {
      is_moved[done] or every address, value in columns[done].values {
        first.number(address, layout.places[done].slot) == value
      }
    }

    invariant every done in 0..index {
      not is_moved[done] or every address, word in shared.words {
        second.number(address, layout.places[done].slot) == word[done]
      }
    }

    slot = layout.places[index].slot
    if is_moved[index] {
      second.put_column(slot, shared.words.map(word => word[index]))
    } else {
      first.put_column(slot, column.values)
    }
  }

  Tables { places: layout.places, pointer, first, second }
}

// Returns a row's numbers, with 0 for each that stays in the first table.
fn moved_part(columns: [Column], is_moved: [Bool], address: Size) -> List<Size> {
  require is_moved.size == columns.size
  proved require every column in columns { address < column.values.size }
  claim never panics
  claim result.size == columns.size
  claim every index, number in result {
    number == if is_moved[index] { columns[index].values[address] } else { 0 }
  }

  List.filled_by(columns.size, index => if is_moved[index] {
    columns[index].values[address]
  } else {
    0
  })
}

// The first table's width leaves out the pointer.
type Layout { places: List<Place> = [], first_width: Size = 0, second_width: Size = 0 }

// Puts each level's columns side by side, from bit 0.
fn lay_out(columns: [Column], is_moved: [Bool]) -> Layout {
  require is_moved.size == columns.size
  claim never panics
  claim result.places.size == columns.size
  claim result.places.sum(place => Int(place.slot.width)) == total_width(columns)
  claim result.first_width + result.second_width == total_width(columns)
  claim is_moved.has(true) or result.second_width == 0
  claim every index, place in result.places {
    (place.level is :second) == is_moved[index]
      and place.slot.width == columns[index].width
      and place.slot.offset + place.slot.width
        <= if is_moved[index] { result.second_width } else { result.first_width }
  }

  // No two columns share a bit.
  claim every index, place in result.places {
    every earlier in 0..index {
      is_moved[earlier] != is_moved[index] or result.places[earlier].slot.is_apart_from(place.slot)
    }
  }

  var layout = Layout {}
  for index, column in columns {
    if is_moved[index] {
      layout.places.push(Place {
        level: :second,
        slot: Slot { offset: layout.second_width, width: column.width },
      })

      layout.second_width += column.width
    } else {
      layout.places.push(Place {
        level: :first,
        slot: Slot { offset: layout.first_width, width: column.width },
      })

      layout.first_width += column.width
    }
  }

  layout
}

// Each distinct word, in the order that they first appear, and which of them each row uses.
data Shared { words: List<List<Size>>, pointers: List<Size> }

fn share(rows: [List<Size>]) -> Shared {
  claim never panics
  claim result.pointers.size == rows.size
  claim every i, pointer in result.pointers {
    pointer < result.words.size and result.words[pointer] == rows[i]
  }

  // No word is stored twice, or for nothing.
  claim result.words.all_distinct(word => word) and result.words.size <= rows.size
  claim every word in result.words { rows.has(word) }

  var words = List<List<Size>>(), pointers = List<Size>(), known = Map<List<Size>, Size>()
  for row in rows {
    invariant every word, place in known { place < words.size and words[place] == word }
    invariant every place, word in words { known.get(word) == place and rows.has(word) }

    pointer = known.get_or_insert(row, words.size)
    if pointer == words.size { words.push(row) }
    pointers.push(pointer)
  }

  Shared { words, pointers }
}
