// The chips that hold a packed store.
import ./chips { Chip, Piece }
import ./store { Store, Table }

// The place of one chip in the machine.
pub data Socket { table: Table, piece: Piece }

// Returns a socket for each chip, table by table.
pub fn sockets(packed: Store, chip: Chip) -> List<Socket> {
  Table.all.flat_map(table => chip.cut(packed.rom(table)).map(piece => Socket { table, piece }))
}

pub fn Socket.name(self) -> Text { "{@table.name}-{@piece.bank}-{@piece.slice}" }

// Images can add up to gigabytes, so each is made when it's needed, and none is kept.
pub fn Socket.image(self, packed: Store, chip: Chip) -> List<u8> {
  chip.image(packed.rom(@table), @piece)
}
