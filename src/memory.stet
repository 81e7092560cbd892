// What the program knows about a table, and the form in which that's kept between runs.
import bytes { Bytes }
import sha256
import ./csv_file { CsvFile }
import ./repair { Repair }

// The latest settled save, and the repair for it.
pub type Memory { pub readonly source: List<u8>, pub readonly file: CsvFile, pub repair: Repair }
  claim csv_file.parse(@source) returns parsed and identical(parsed, @file)

// The first save has nothing to be compared with.
pub fn take_in(known: Memory?, source: [u8], now: Moment) -> Memory {
  claim if succeeds { result.source == source }

  // The repair is carried on from the last save, and only a new save changes it.
  claim if succeeds and known is some(last) {
    if last.source == source {
      identical(result.repair, last.repair)
    } else {
      identical(result.repair, last.repair.following(last.file.sheet, result.file.sheet, now))
    }
  }

  if known is some(last) and last.source == source { return last }
  file = csv_file.parse(source)
  repair = if known is some(last) {
    last.repair.following(last.file.sheet, file.sheet, now)
  } else {
    Repair.new()
  }

  Memory { source: copy source, file, repair }
}

pub fn Memory.repaired_copy(self) -> List<u8>? {
  // There's a copy just while an accident is open. It's the latest save, but for the corrections.
  claim (result is none) == @repair.accidents.is_empty()
  claim if result is some(contents) {
    @file.is_copied_in(contents, @repair.corrections(@file.sheet))
  }

  if @repair.accidents.is_empty() { return none }
  @file.with_cells(@repair.corrections(@file.sheet))
}

pub type Digest = [u8; 32]

pub fn digest(contents: [u8]) -> Digest { sha256.sha256(contents) }

// `own_copies` identifies the repaired copies that may be on the disk as this program wrote them.
// Any other is somebody's work.
pub data Saved { source: List<u8>, repair: Repair, own_copies: List<Digest> }

pub Saved is Bytes { is_saved = true }

pub fn Memory.encode(self, own_copies: [Digest]) -> List<u8> {
  // The state loses nothing of the last save or its repair.
  claim bytes.try_decode<Saved>(result) is some(saved)
    and saved.source == @source
    and saved.repair == @repair

  bytes.encode(Saved { source: @source, repair: @repair, own_copies: copy own_copies })
}

// Returns none if the bytes are damaged.
pub fn decode(encoded: [u8]) -> (Memory, List<Digest>)? {
  claim if result is some((known, _)) {
    bytes.try_decode<Saved>(encoded) is some(saved)
      and known.source == saved.source
      and identical(known.repair, saved.repair)
  }

  Saved { source, repair, own_copies } = try bytes.try_decode<Saved>(encoded)
  file = csv_file.parse(source) catch _ { return none }
  if repair.losses.any((place, _) => place.row >= file.sheet.rows.size) { return none }
  (Memory { source, file, repair }, own_copies)
}
