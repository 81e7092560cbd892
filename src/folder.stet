// The table's folder. Apart from the log's, this is the only module that changes files, and it has
// no way to name the table when it does.
import file_details
import io
import system

pub type SideFile = repaired_copy | report | checklist | state | draft | edited_copy(number: Int)

// These are replaced or removed as the table changes.
pub const rewritten_files: List<SideFile> = [:repaired_copy, :report, :checklist, :state, :draft]

pub type Folder { path: Path, handle: io.Folder, pub readonly table_name: Text }

pub fn open(path: Path, table_name: Str) -> Folder {
  Folder { path, handle: io.Folder.open_to_edit(path), table_name: copy table_name }
}

pub fn Folder.name_of(self, file: SideFile) -> Text {
  // The name is longer than the table's, so they're never the same.
  claim result.size > @table_name.size

  dot = @table_name.find_last('.') else @table_name.size
  (stem, extension) = (@table_name[..dot], @table_name[dot..])
  match file {
    :repaired_copy => "{stem}.repaired{extension}"
    :edited_copy(number) => "{stem}.repaired.edited-{number}{extension}"
    :report => "{@table_name}.alarm.txt"
    :checklist => "{@table_name}.checklist.txt"
    :state => ".{@table_name}.alarm-state"
    :draft => ".{@table_name}.alarm-draft"
  }
}

fn Folder.table_path(self) -> Path { "{@path}/{@table_name}" }

// Which of the table and its rewritten files `path` names, if any. That needn't be there yet.
pub fn Folder.own_name_at(self, path: Path) -> Text? {
  // A path that ends in the table's name is only let through if it's in another folder.
  claim if succeeds
      and result is none
      and path.name() is some(last)
      and system.decode_file_name(last.bytes) == @table_name {
    any io.is_within(path: inner, folder: outer) returned false {
      inner == path and outer == @table_path()
    }
  }

  name = system.decode_file_name((try path.name()).bytes)
  is_own = name == @table_name or rewritten_files.any(file => @name_of(file) == name)
  if is_own and io.is_within(path, "{@path}/{name}") { name } else { none }
}

// Whether a path leads to this folder now.
pub fn Folder.is_at(self, path: Path) -> Bool {
  io.stat(path) is some(found) and @handle.stat() is some(own) and found.is_same_file(own)
}

pub fn Folder.table_stat(self) -> system.Stat? { @handle.stat(@table_name) }
pub fn Folder.read_table(self) -> List<u8> { @handle.read(@table_name) }

pub fn Folder.stat(self, file: SideFile) -> system.Stat? { @handle.stat(@name_of(file)) }

pub fn Folder.table_error(self, reason: system.FsError) -> io.Error {
  @handle.error(@table_name, reason)
}

// Whether some program has the table open for writing. Linux only tells that to the file's owner.
pub fn Folder.is_table_being_written(self) -> Bool? {
  if @table_stat()?.kind != :file { return false }
  @handle.is_open_for_writing(@table_name)
}

// Keeps other runs of this program out. It doesn't get in the way of anyone who saves the table.
pub fn Folder.lock(self) -> io.Lock { @handle.lock(30s) }

pub fn Folder.read(self, file: SideFile) -> List<u8>? {
  @handle.read(@name_of(file)) catch io.Error { reason: :missing, .. } { none }
}

// Makes a file hold `contents`, or removes it if that's none. It isn't written if it's right
// already. The folder has to be locked, since every file is written by way of the same draft.
pub fn Folder.put(self, file: SideFile, contents: List<u8>?) {
  claim before io.Folder.stage(at: target) { target != @table_name }
  claim before io.Folder.remove(path: target) { target != @table_name }
  claim before io.Folder.rename(from: source, to: target) {
    source != @table_name and target != @table_name
  }

  claim before io.Folder.rename(from: source, to: target) {
    target == @name_of(file)
      and last io.Folder.stage(at: staged, data: saved) returned _
      and staged == source
      and contents is some(wanted)
      and saved == wanted
  }

  claim if succeeds and contents is not none {
    last Folder.read returned present and present == contents or io.Folder.rename returned _
  }

  claim before Folder.share_like_table(name: target) { target != @table_name }
  claim never uses files except [
    files.read,
    io.Folder.read,
    io.Folder.stage,
    io.Folder.rename,
    io.Folder.remove,
    Folder.share_like_table,
  ]

  // A file that's replaced keeps its permissions, so they have to be right before that.
  (name, present) = (@name_of(file), @read(file))
  if present is not none { @share_like_table(name) }
  if present == contents { return }
  bytes = contents else return @handle.remove(name)

  // A person may move the copy over the table as soon as it's there, so it has to arrive with its
  // permissions. A crash may have left a draft.
  draft = @name_of(:draft)
  @handle.remove(draft, durable: false)
  @handle.stage(name, bytes, at: draft, mode: 0o600)
  @share_like_table(draft)
  @handle.rename(draft, name)
}

// These files have the table's prices in them, so they're open to the same people, or private if
// that can't be arranged. Their owner can always write them, to keep them current.
fn Folder.share_like_table(self, name: Str) {
  claim before file_details.copy_permissions<io.File, io.File>(to: target) {
    any io.Folder.open(path: given) returned opened { given == name and identical(opened, target) }
  }

  claim before file_details.set_metadata<io.File>(file: target) {
    any io.Folder.open(path: given) returned opened { given == name and identical(opened, target) }
  }

  claim never uses files except [
    files.read,
    io.Folder.open,
    file_details.copy_permissions,
    file_details.set_metadata,
  ]

  original = @handle.open(@table_name) catch io.Error { reason: :missing, .. } { return }
  side_file = @handle.open(name) catch io.Error { reason: :missing, .. } { return }
  (wanted, had) = (file_details.metadata_of(original), file_details.metadata_of(side_file))

  // The name may be a hard link to the table.
  if (had.device, had.inode) == (wanted.device, wanted.inode) { return }
  is_shared = file_details.copy_permissions(
    original,
    side_file,
    0o666,
  ) catch io.Error { reason: :denied, .. } {
    false
  }

  // Only its owner can change a colleague's file, and the next save makes that us.
  mode = if is_shared { (wanted.mode & 0o666) | 0o200 } else { 0o600 }
  file_details.set_metadata(side_file, mode: mode) catch io.Error { reason: :denied, .. } {}
}

// Gives the repaired copy a name that's free, and returns that name, or none if the copy has gone.
pub fn Folder.set_copy_aside(self) -> Text? {
  claim before io.Folder.rename_new(from: source, to: target) {
    source != @table_name and target != @table_name
  }

  claim never uses files except [files.read, io.Folder.rename_new]

  var number = 1
  while @handle.exists(@name_of(:edited_copy(number))) { number += 1 }
  name = @name_of(:edited_copy(number))
  @handle.rename_new(@name_of(:repaired_copy), name) catch io.Error { reason: :missing, .. } {
    return none
  }

  name
}
