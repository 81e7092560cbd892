// What the program knows about a table, and the form in which that's kept between runs.
import bytes { Bytes }
import sha256
import ./csv_file { CsvFile }
import ./repair { Repair }

// The latest settled save, and the repair for it.
pub data Memory { source: List<u8>, file: CsvFile, repair: Repair }

// The first save has nothing to be compared with.
pub fn take_in(known: Memory?, source: [u8], now: Moment) -> Memory {
  if known is some(last) and last.source == source { return last }
  file = csv_file.parse(source)
  repair = if known is some(last) {
    last.repair.following(last.file.sheet, file.sheet, now)
  } else {
    Repair {}
  }

  Memory { source: copy source, file, repair }
}

// There's none if no accident is open.
pub fn Memory.repaired_copy(self) -> List<u8>? {
  if @repair.accidents.is_empty() { return none }
  @file.with_cells(@repair.corrections(@file.sheet))
}

pub type Digest = [u8; 32]

pub fn digest(contents: [u8]) -> Digest { sha256.sha256(contents) }

// `own_copies` identifies the repaired copies that may be on the disk as this program wrote them.
// Any other is somebody's work.
pub data Saved { source: List<u8>, repair: Repair, own_copies: List<Digest> }

pub Saved is Bytes { is_saved = true }

pub fn Memory.encode(self, own_copies: [Digest]) -> List<u8> {
  bytes.encode(Saved { source: @source, repair: @repair, own_copies: copy own_copies })
}

// Returns none if the bytes are damaged.
pub fn decode(encoded: [u8]) -> (Memory, List<Digest>)? {
  Saved { source, repair, own_copies } = try bytes.try_decode<Saved>(encoded)
  file = csv_file.parse(source) catch _ { return none }
  if repair.losses.any((place, _) => place.row >= file.sheet.rows.size) { return none }
  (Memory { source, file, repair }, own_copies)
}
