// What the program knows about a table, and the form in which that's kept between runs.
import bytes { Bytes }
import sha256
import ./changes { Step }
import ./checklist { Checklist, Choice }
import ./csv_file { CsvFile, Encoding }
import ./going_back { Snapshot }
import ./repair { Repair }
import ./sheet { Sheet }
import ./tracing

// The latest settled save, and the repair and the checklist for it. The `fallback` is an older one,
// in case the latest has to be passed over (see going_back.stet).
pub type Memory {
  pub readonly source: List<u8>,
  pub readonly file: CsvFile,
  pub readonly repair: Repair,
  pub readonly checklist: Checklist = Checklist.new(),
  fallback: Snapshot? = none,
  usual: Encoding,  // that of the save before
}
  claim csv_file.parse(@source, @usual) returns parsed and identical(parsed, @file)

// The first save has nothing to be compared with.
pub fn take_in(known: Memory?, source: [u8], now: Moment) -> Memory {
  claim if succeeds { result.source == source }

  // The repair is carried on from the last save that counts, and only a new save changes it.
  claim if succeeds and known is some(last) {
    if last.source == source {
      identical(result, last)
    } else {
      base = last.base_for(result.file.sheet)
      pairing = tracing.pair(base.repair, base.sheet, result.file.sheet)
      identical(result.repair, base.repair.following(base.sheet, result.file.sheet, pairing, now))
        and if result.fallback is some(kept) { identical(kept, base) }
    }
  }

  // So is the checklist, from the latest save.
  claim if succeeds and known is some(last) and last.source != source {
    base = last.base_for(result.file.sheet)
    pairing = tracing.pair(base.repair, base.sheet, result.file.sheet)
    from_base = Step.new(base.sheet, result.file.sheet, pairing, base.repair, result.repair)
    identical(result.checklist, last.checklist_after(from_base))
  }

  if known is some(last) and last.source == source { return last }
  usual = known?.file.encoding else :utf8
  file = csv_file.parse(source, usual)
  last = known else return Memory { source: copy source, file, repair: Repair.new(), usual }
  base = last.base_for(file.sheet)
  pairing = tracing.pair(base.repair, base.sheet, file.sheet)
  repair = base.repair.following(base.sheet, file.sheet, pairing, now)
  fallback = if base.is_worth_keeping(repair) { base } else { none }
  checklist = last.checklist_after(Step.new(base.sheet, file.sheet, pairing, base.repair, repair))
  Memory { source: copy source, file, repair, checklist, fallback, usual }
}

// `from_base` is the step that the repair took, from the latest save or from the fallback. The
// checklist goes on from the latest either way.
fn Memory.checklist_after(self, from_base: Step) -> Checklist {
  if from_base.before == @file.sheet { return @checklist.following(from_base, from_fallback: none) }
  pairing = tracing.pair(@repair, @file.sheet, from_base.after)
  from_latest = Step.new(@file.sheet, from_base.after, pairing, @repair, from_base.now)
  @checklist.following(from_latest, from_fallback: from_base)
}

// What a new save is compared with. The latest is passed over if it left out or cleared damaged
// cells that the new one brings back.
fn Memory.base_for(self, next: Sheet) -> Snapshot {
  claim identical(result, Snapshot { sheet: @file.sheet, repair: @repair })
    or (@fallback is some(kept)
      and identical(result, kept)
      and kept.is_brought_back(@file.sheet, next))

  if @fallback is some(kept) and kept.is_brought_back(@file.sheet, next) { return kept }

  Snapshot { sheet: @file.sheet, repair: @repair }
}

pub fn Memory.dismiss(edit self, numbers: [Int]) {
  // A dismissed accident can't come back with its rows.
  claim if succeeds {
    every number in numbers {
      not @repair.is_open(number) and if @fallback is some(kept) { not kept.repair.is_open(number) }
    }
  }

  // Just their items are closed.
  claim if succeeds {
    every number, item in old @checklist.items {
      @checklist.items.has(number) == not numbers.has(item.accident)
    }
  }

  @repair.dismiss(numbers, @file.sheet)
  @checklist.dismiss(numbers)
  if edit @fallback is some(kept) {
    // One of them may have ended there already, when one that had overwritten it was dismissed.
    open = numbers.filter(number => kept.repair.accidents.any(other => other.number == number))

    // So those that are left out are closed already.
    prove every number in numbers { open.has(number) or not kept.repair.is_open(number) }
    kept.repair.dismiss(open, kept.sheet) catch _ { panic("those are all open") }
  }
}

pub fn Memory.tick(edit self, choices: [Choice]) {
  // A tick never changes the copy.
  claim identical(self, Memory { ..old self, checklist: @checklist })

  @checklist.tick(choices)
}

pub fn Memory.repaired_copy(self) -> List<u8>? {
  // There's a copy just while an accident is open. It's the latest save, but for the corrections.
  claim (result is none) == @repair.accidents.is_empty()
  claim if result is some(contents) {
    @file.is_copied_in(contents, @repair.corrections(@file.sheet), @repair.spills())
  }

  if @repair.accidents.is_empty() { return none }
  @file.with_cells(@repair.corrections(@file.sheet), @repair.spills())
}

pub type Digest = [u8; 32]

pub fn digest(contents: [u8]) -> Digest { sha256.sha256(contents) }

// `own_copies` identifies the repaired copies that may be on the disk as this program wrote them.
// Any other is somebody's work.
pub data Saved {
  source: List<u8>,
  repair: Repair,
  own_copies: List<Digest>,
  fallback: Snapshot? = none,
  usual: Encoding = :utf8,
  checklist: Checklist = Checklist.new(),
}

pub Saved is Bytes {
  is_saved = true
  fallback as "earlier"
}

pub fn Memory.encode(self, own_copies: [Digest]) -> List<u8> {
  // The state loses nothing of the last save, its repair or its checklist.
  claim bytes.try_decode<Saved>(result) is some(saved)
    and saved.source == @source
    and saved.repair == @repair
    and saved.fallback == @fallback
    and saved.usual == @usual
    and saved.checklist == @checklist

  bytes.encode(Saved {
    source: @source,
    repair: @repair,
    own_copies: copy own_copies,
    fallback: @fallback,
    usual: @usual,
    checklist: @checklist,
  })
}

// Returns none if the bytes are damaged.
pub fn decode(encoded: [u8]) -> (Memory, List<Digest>)? {
  claim if result is some((known, _)) {
    bytes.try_decode<Saved>(encoded) is some(saved)
      and known.source == saved.source
      and identical(known.repair, saved.repair)
      and identical(known.fallback, saved.fallback)
      and known.usual == saved.usual
      and identical(known.checklist, saved.checklist)
  }

  Saved { source, repair, own_copies, fallback, usual, checklist } =
    try bytes.try_decode<Saved>(encoded)
  file = csv_file.parse(source, usual) catch _ { return none }
  if not repair.fits(file.sheet) or not checklist.fits(file.sheet) { return none }
  if fallback is some(kept) and not kept.repair.fits(kept.sheet) { return none }
  (Memory { source, file, repair, checklist, fallback, usual }, own_copies)
}
