// Waits for the table to be saved and then left alone, so that half of a save is never judged.
import file_watch { TreeWatch }
import io
import system
import tasks
import ./folder { Folder }

// Some programs keep a file open for as long as it's on their screen. After this much quiet, what
// they've written is taken to be whole.
const patience_with_open_file = 1m

// inotify says nothing when a folder above the table's is moved, so that's looked for this often.
const route_interval = 1s

pub data FolderGone {}

pub FolderGone is Shown {
  fn text(self) -> Text { "its folder was moved or removed" }
}

// How people reach the table's folder. A relative path moves along with the working folder, so the
// full one is kept too, if we're allowed to see it.
type Route { path: Path, full_path: Text?, start: Path? }

fn Route.new(path: Path) -> Route {
  full_path: Text? = io.real_path(path) catch io.Error { reason: :denied, .. } { none }

  // Whatever started us may have left anything in PWD.
  start: Path? = shell_start(path) catch _ { none }
  Route { path, full_path, start }
}

// The working folder as the shell reached it, perhaps through links, if `path` goes on from there.
fn shell_start(path: Path) -> Path? {
  start: Path = "{try Env.get("PWD")}"
  is_below = not path.display().starts_with("/") and io.is_within(path, ".")
  if is_below and io.is_same_file(start, ".") { start } else { none }
}

fn Route.leads_to(self, folder: Folder) -> Bool {
  if @start is some(start) and not io.is_same_file(start, ".") { return false }
  folder.is_at(@path) and (@full_path is none or @full_path == io.real_path(@path))
}

pub type Saves {
  events: TreeWatch,
  route: Route,
  quiet_time: Duration,
  // How the table last looked. This notices the saves that inotify doesn't, as on a network share.
  seen: system.Stat?,
  is_pending: Bool = true,
  is_unclosed: Bool = false,  // inotify has reported a write, and no close since
}

// The table as it is now counts as the first save.
pub fn watch(path: Path, folder: Folder, quiet_time: Duration) -> Saves {
  events = file_watch.watch_tree_filtered(path, [], (name, _) => is_other(name, folder))
  Saves { events, route: Route.new(path), quiet_time, seen: folder.table_stat() }
}

fn is_other(name: [u8], folder: Folder) -> Bool {
  system.decode_file_name(name) != folder.table_name
}

// How the table looked when it settled. It has no stat if it's gone.
pub data Settled { stat: system.Stat? }

// Returns the same save again if another run changes the checklist, as a tick does. Returns none
// if the task is canceled.
pub fn Saves.next(edit self, folder: Folder) -> Settled? {
  var quiet = 0s
  listed = folder.stat(:checklist)
  while not tasks.is_canceled() {
    has_events = @wait_for_events(folder)
    stat = folder.table_stat()
    if has_events or stat != @seen {
      (@seen, @is_pending, quiet) = (stat, true, 0s)
      continue
    }

    quiet += @quiet_time
    if folder.stat(:checklist) != listed { @is_pending = true }
    if not @is_pending or tasks.is_canceled() { continue }
    is_open = folder.is_table_being_written() else @is_unclosed
    if not is_open or quiet >= patience_with_open_file {
      @is_pending = false
      return Settled { stat }
    }
  }

  none
}

// Has `next` return the same save again, after a pause.
pub fn Saves.retry(edit self) { @is_pending = true }

// Returns false if the quiet time passes with none.
fn Saves.wait_for_events(edit self, folder: Folder) -> Bool {
  var left = @quiet_time
  while left > 0s and not tasks.is_canceled() {
    has_events = @take_events(folder, min(left, route_interval))
    if not @route.leads_to(folder) { fail FolderGone {} }
    if has_events { return true }
    left -= route_interval
  }

  false
}

fn Saves.take_events(edit self, folder: Folder, patience: Duration) -> Bool {
  changes = tasks.limit_waits(patience, () => {
    @events.next_skipping((name, _) => is_other(name, folder))
  }) else return false

  for change in changes {
    match change.kind {
      :written => @is_unclosed = true
      :closed_after_write | :moved_here | :moved_away | :removed | :events_lost =>
        @is_unclosed = false
      :watch_ended => fail FolderGone {}
      :created | :metadata_changed | :unreadable => {}
    }
  }

  true
}
