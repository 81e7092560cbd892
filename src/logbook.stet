// The file that --log names. Other tables may share it, and it may be moved at any time, so it's
// opened anew for each addition.
import file_details
import io
import system
import ./folder { Folder, rewritten_files }

// Another run has the log for just a moment. A longer wait would hold up the next save.
const patience_with_lock = 2s

pub type Logbook { path: Path, table: Path }

pub type Unusable = failed(io.Error) | taken(name: Text)

pub Unusable is Shown {
  fn text(self) -> Text {
    match self {
      :failed(cause) => "the log can't be used: {cause}"
      :taken(name) => "the log can't be used: it's the same file as {name}"
    }
  }
}

// Finds out whether the log can be used, and creates it if it's missing.
pub fn open(path: Path, table: Path, folder: Folder) -> Logbook {
  claim if succeeds { result.table == table }
  claim before Logbook.append(self: tried) { tried.table == table }

  log = Logbook { path, table }
  log.append(folder, "", wait: 0s) catch io.Error(cause) {
    // It has been opened, and someone else is adding to it.
    if cause.reason is not :busy { fail Unusable.failed(cause) }
  }

  log
}

// After a failure, some of the lines may be in the log, so they mustn't be tried again.
pub fn Logbook.add(self, folder: Folder, lines: Str) {
  @append(folder, lines, wait: patience_with_lock) catch io.Error(cause) {
    fail Unusable.failed(cause)
  }
}

fn Logbook.append(self, folder: Folder, lines: Str, wait: Duration) {
  // A regular file is only ever added to, and not until it's been told from the table's own.
  claim before io.open_appender(append_only: keeps_every_byte) {
    last Folder.own_name_at returned none and (keeps_every_byte or is_special_file())
  }

  claim before io.Appender.add(_) { last Logbook.own_name_of returned none or is_special_file() }
  claim before io.append_lines(_) { is_special_file() }

  // Nothing is created under the table's name.
  claim before io.open_appender(path: given) {
    given == @path and any file_details.resolve_link(path: link) returned target {
      link == @path and Folder.own_name_at(path: target) returned none
    }
  }

  // Nothing is added to the table, by whatever name or link it was opened.
  claim before io.Appender.add(self: adding) {
    is_special_file() or any io.File.stat(self: file) returned opened {
      identical(file, adding.file) and @is_apart_from_table(opened)
    }
  }

  claim before io.append_lines(path: given) {
    any io.stat(path: named) returned some(device) {
      named == given and @is_apart_from_table(device)
    }
  }

  claim never uses files except [
    files.read,
    io.open_appender,
    io.Appender.add,
    io.Appender.sync,
    io.append_lines,
  ]

  // Opening the log may create it, so its name is checked first.
  if folder.own_name_at(file_details.resolve_link(@path)) is some(name) {
    fail Unusable.taken(name)
  }

  var turn = io.open_appender(@path, wait: wait, append_only: true) catch e {
    if e.reason is not :not_file { fail e }

    // This takes the likes of /dev/stderr.
    device = io.stat(@path) else fail e
    if @own_name_of(folder, device) is some(name) { fail Unusable.taken(name) }
    return io.append_lines(@path, lines, wait: wait)
  }

  if @own_name_of(folder, turn.file.stat()) is some(name) { fail Unusable.taken(name) }
  if lines.is_empty() { return }
  is_mid_line = turn.size > 0 and turn.file.read_exact(turn.size - 1, 1) != ['\n']
  turn.add(if is_mid_line { "\n{lines}" } else { copy lines })
  turn.sync()
}

spec fn is_special_file() -> Bool { io.open_appender failed io.Error { reason: :not_file, .. } }

// Whether the table has been looked at, both in its open folder and by its path, and isn't this
// file.
spec fn Logbook.is_apart_from_table(self, log: system.Stat) -> Bool {
  (any Folder.table_stat returned found { is_other_file(found, log) })
    and any io.stat(path: named) returned found { named == @table and is_other_file(found, log) }
}

spec fn is_other_file(found: system.Stat?, log: system.Stat) -> Bool {
  if found is some(stat) { stat.device != log.device or stat.inode != log.inode } else { true }
}

// The log may be a hard link to one of the table's files, or the table a symbolic link to the log.
fn Logbook.own_name_of(self, folder: Folder, opened: system.Stat) -> Text? {
  claim if succeeds and result is none { @is_apart_from_table(opened) }

  if folder.table_stat() is some(stat) and stat.is_same_file(opened) { return folder.table_name }
  if io.stat(@table) is some(stat) and stat.is_same_file(opened) { return folder.table_name }
  for file in rewritten_files {
    if folder.stat(file) is some(stat) and stat.is_same_file(opened) { return folder.name_of(file) }
  }

  none
}
