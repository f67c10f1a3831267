// The chips that hold a packed store.
import ./chips { Chip, Piece }
import ./store { Store, Table }

// The place of one chip in the machine.
pub data Socket { table: Table, piece: Piece }

// Returns a socket for each chip, table by table.
pub fn sockets(packed: Store, chip: Chip) -> List<Socket> {
  claim result.size == packed.chip_count(chip)
  claim every socket in result { chip.can_hold(packed.rom(socket.table), socket.piece) }

  // No bit of any table is left without a chip.
  claim every table: Table {
    every address in 0..packed.rom(table).word_count {
      every bit in 0..packed.rom(table).word_width {
        any socket in result { socket.table == table and socket.piece.holds(address, bit) }
      }
    }
  }

  Table.all.flat_map(table => chip.cut(packed.rom(table)).map(piece => Socket { table, piece }))
}

pub fn Socket.name(self) -> Text { "{@table.name}-{@piece.bank}-{@piece.slice}" }

// Images can add up to gigabytes, so each is made when it's needed, and none is kept.
pub fn Socket.image(self, packed: Store, chip: Chip) -> List<u8> {
  proved require chip.can_hold(packed.rom(@table), @piece)

  chip.image(packed.rom(@table), @piece)
}
