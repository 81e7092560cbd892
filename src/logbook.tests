import system { FakeDisk }

with Fs, Disk, FileInfo, FileControl = FakeDisk.new()

const stock = "code,price\na,12\n"

fn shop() -> Folder {
  io.make_folders("shop")
  io.make_folders("records")
  folder.open("shop", "stock.csv")
}

// The path is given whole, as on the command line.
fn opened(path: Str) -> Logbook { open(system.any_path(path), "shop/stock.csv", shop()) }

fn make_link(target: Str, at: Path) { file_details.make_symlink(system.any_path(target), at) }

test "lines go after whatever was in the log, and start on a line of their own" (had: List<u8>) {
  io.save("log", had)
  log = opened("log")
  expect io.read("log") == had
  log.add(shop(), "one\n")
  log.add(shop(), "two\nthree\n")
  ending = if had.is_empty() or had.ends_with("\n") { "" } else { "\n" }
  expect io.read("log") == concat([had, ending, "one\ntwo\nthree\n"])
}

test "a last line that has its ending gets no other" {
  had = each("kept\n", "kept\r\n", "\n")
  io.save("log", had)
  opened("log").add(shop(), "one\n")
  expect io.read_text("log") == "{had}one\n"
}

test "a missing log is created, but not its folder" {
  _ = opened("records/log")
  expect io.read_text("records/log") == ""
  expect opened("missing/log") fails Unusable.failed(io.Error { reason: :missing, .. })
  expect not io.exists("missing")
  expect opened("records") fails Unusable.failed(io.Error { reason: :is_folder, .. })
}

test "a link is followed anew for each addition, and stays a link" {
  log = opened("log")
  for month in ["january", "february"] {
    io.remove("log")
    make_link("records/{month}", "log")
    log.add(shop(), "{month}\n")
  }

  expect io.read_text("records/january") == "january\n"
  expect io.read_text("records/february") == "february\n"
}

test "a log that someone has locked can be opened, but isn't waited for long" {
  io.save("log", "kept\n")
  _lock = io.lock("log")
  start = Clock.monotonic()
  log = opened("log")
  expect log.add(shop(), "one\n") fails Unusable.failed(io.Error { reason: :busy, .. })
  expect Clock.monotonic() - start < 3s and io.read_text("log") == "kept\n"
}

test "a line that a full disk cuts short doesn't run into the next" {
  io.save("log", "kept\n")
  log = opened("log")
  Fs.free_bytes = 2
  expect log.add(shop(), "one\n") fails Unusable.failed(io.Error { reason: :full, .. })
  Fs.free_bytes = 1000
  log.add(shop(), "two\n")
  expect io.read_text("log") == "kept\non\ntwo\n"
}

const own_names = [
  "stock.csv",
  "stock.repaired.csv",
  "stock.csv.alarm.txt",
  "stock.csv.checklist.txt",
  ".stock.csv.alarm-state",
  ".stock.csv.alarm-draft",
]

test "the log can't be the table or a file that's rewritten beside it, even one that's missing" {
  (log, name, is_there) = (opened("log"), each(own_names), each(true, false))
  if is_there { io.save("shop/{name}", stock) }
  io.remove("log")
  make_link("other link", "log")
  make_link("shop/{name}", "other link")
  make_link("shop", "store")

  expect log.add(shop(), "one\n") fails Unusable.taken(_)
  expect opened(
    each<Text>("log", "shop/{name}", "store/{name}", "records/../shop/{name}")
  ) fails Unusable.taken(_)
  expect if is_there { io.read_text("shop/{name}") == stock } else { not io.exists("shop/{name}") }
}

test "nor can it be a hard link to one, though it may have the same name elsewhere" {
  (home, name) = (shop(), each(own_names))
  io.save("shop/{name}", stock)
  log = opened("records/{name}")
  log.add(home, "one\n")

  io.remove("records/{name}")
  file_details.make_hard_link("shop/{name}", "records/{name}")
  expect log.add(home, "two\n") fails Unusable.taken(_)
  expect opened("records/{name}") fails Unusable.taken(_)
  expect io.read_text("shop/{name}") == stock
}

test "nor can it be the file that a link in the table's place leads to" {
  _ = shop()
  io.save("records/stock", stock)
  make_link("../records/stock", "shop/stock.csv")
  expect opened("records/stock") fails Unusable.taken("stock.csv")
}

test "nor can it be the table in a folder that has been moved since it was opened" {
  home = shop()
  io.save("shop/stock.csv", stock)
  log = opened("log")
  io.rename("shop", "old")
  io.remove("log")
  file_details.make_hard_link("old/stock.csv", "log")
  expect log.add(home, "one\n") fails Unusable.taken("stock.csv")
  expect io.read_text("old/stock.csv") == stock
}
