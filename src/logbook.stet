// The file that --log names. Other tables may share it, and it may be moved at any time, so it's
// opened anew for each addition.
import file_details
import io
import system
import ./folder { Folder, rewritten_files }

// Another run has the log for just a moment. A longer wait would hold up the next save.
const patience_with_lock = 2s

pub type Logbook { path: Path, table: Path }

pub type Unusable = failed(io.Error) | taken(name: Text)

pub Unusable is Shown {
  fn text(self) -> Text {
    match self {
      :failed(cause) => "the log can't be used: {cause}"
      :taken(name) => "the log can't be used: it's the same file as {name}"
    }
  }
}

// Finds out whether the log can be used, and creates it if it's missing.
pub fn open(path: Path, table: Path, folder: Folder) -> Logbook {
  log = Logbook { path, table }
  log.append(folder, "", wait: 0s) catch io.Error(cause) {
    // It has been opened, and someone else is adding to it.
    if cause.reason is not :busy { fail Unusable.failed(cause) }
  }

  log
}

// After a failure, some of the lines may be in the log, so they mustn't be tried again.
pub fn Logbook.add(self, folder: Folder, lines: Str) {
  @append(folder, lines, wait: patience_with_lock) catch io.Error(cause) {
    fail Unusable.failed(cause)
  }
}

fn Logbook.append(self, folder: Folder, lines: Str, wait: Duration) {
  // A regular file is only ever added to, and not until it's been told from the table's own.
  claim before io.open_appender(append_only: keeps_every_byte) {
    last Folder.own_name_at returned none and (keeps_every_byte or is_special_file())
  }

  claim before io.Appender.add(_) { last Logbook.own_name_of returned none or is_special_file() }
  claim before io.append_lines(_) { is_special_file() }
  claim never uses files except [
    files.read,
    io.open_appender,
    io.Appender.add,
    io.Appender.sync,
    io.append_lines,
  ]

  // Opening the log may create it, so its name is checked first.
  if folder.own_name_at(file_details.resolve_link(@path)) is some(name) {
    fail Unusable.taken(name)
  }

  var turn = io.open_appender(@path, wait: wait, append_only: true) catch e {
    if e.reason is not :not_file { fail e }
    return io.append_lines(@path, lines, wait: wait)  // This takes the likes of /dev/stderr.
  }

  if @own_name_of(folder, turn.file.stat()) is some(name) { fail Unusable.taken(name) }
  if lines.is_empty() { return }
  is_mid_line = turn.size > 0 and turn.file.read_exact(turn.size - 1, 1) != ['\n']
  turn.add(if is_mid_line { "\n{lines}" } else { copy lines })
  turn.sync()
}

spec fn is_special_file() -> Bool { io.open_appender failed io.Error { reason: :not_file, .. } }

// The log may be a hard link to one of the table's files, or the table a symbolic link to the log.
fn Logbook.own_name_of(self, folder: Folder, opened: system.Stat) -> Text? {
  if io.stat(@table) is some(stat) and stat.is_same_file(opened) { return folder.table_name }
  for file in rewritten_files {
    if folder.stat(file) is some(stat) and stat.is_same_file(opened) { return folder.name_of(file) }
  }

  none
}
