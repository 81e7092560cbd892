// The copy after these saves, with a restart after each.
fn copy_after(saves: [List<u8>]) -> List<u8>? {
  var known: Memory? = none
  for source in saves {
    state = take_in(known, source, Moment.epoch()).encode([])
    known = (decode(state) else panic("the state can't be read")).0
  }

  (try known).repaired_copy()
}

fn with_fabric(fabric: [u8]) -> List<u8> {
  concat(["code,fabric\n1a,Silk\n2a,", fabric, "\n3a,Wool\n4a,Cord\n"])
}

const dragged = "code,fabric\n1a,Silk\n2a,Silk\n3a,Silk\n4a,Silk\n"

test "a table's only accent comes back in Windows-1252" {
  original = with_fabric(concat(["Cr", [0xea], "pe"]))
  expect copy_after([original, copy dragged.bytes]) == original
}
