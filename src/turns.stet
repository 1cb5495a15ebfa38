// Keeps writers from undoing each other, even if their lock is removed while one of them is
// stalled.
//
// No check before a write could do that, since a command may stall straight after it. So each
// writer has a folder of its own, and only changes the store by a rename into or out of that
// folder. Before it reads the store, it removes every other writer's, and the kernel then refuses
// their renames.
import codec
import io
import ./problems

const prefix = "turn-"

// `folder` is where a writer prepares what it will put in the store.
pub unique type Turn { path: Path, id: Text, top: io.Folder, pub readonly folder: io.Folder }
  cleanup end(path, id)

fn unused_name() -> Text { codec.hex(Random.bytes(16)) }

// A writer makes its own folder before it looks for others, so of any two, one finds the other's.
pub fn begin(path: Path) -> Turn {
  top = io.Folder.open_to_edit(path)
  id = unused_name()
  name = "{prefix}{id}"
  top.make_folders(name, mode: 0o755, durable: false)
  folder = top.subfolder(name)
  turn = Turn { path, id, top, folder }
  for other in turn.top.list_names() {
    if other.starts_with(prefix) and other != name { turn.overtake(other) }
  }

  // A command that was killed or overtaken may have left a rename that a power cut could still
  // undo.
  turn.top.sync()
  turn
}

// Nothing is deleted where it lies, since the other writer could still publish what was left of it.
fn Turn.overtake(self, other: Str) {
  while not @top.remove_folder_if_empty(other, durable: false) {
    for name in @top.list_names(other) { @discard("{other}/{name}") }
  }
}

// Moves a file or a folder from this turn's folder to its place in the store, durably.
pub fn Turn.put(self, name: Str, at: Str) { @folder.rename(name, at, into: @top) }

// Takes a file or a folder out of the store, durably. It's deleted when the turn ends.
pub fn Turn.discard(self, path: Str) { @top.rename(path, unused_name(), into: @folder) }

pub fn Turn.save(self, name: Str, text: Str) {
  // `put` syncs it. Syncing it here would log a warning if an overtaker had deleted it meanwhile.
  @top.stage(name, text, at: name, mode: 0o644, durable: false, drafts: @folder)
  @put(name, name)
}

// The command's outcome is settled by now, and the next writer clears up whatever this leaves.
pub fn end(path: Path, id: Str) {
  // Nothing goes but a turn's own folder.
  claim before io.Folder.remove_tree(_, removed, _) { removed.starts_with(prefix) }
  claim never uses files except [files.read, io.Folder.open_to_edit, io.Folder.remove_tree]

  io.Folder.open_to_edit(path).remove_tree("{prefix}{id}") catch _ {}
}

// Runs some steps of a writer, which finds its files missing if another has overtaken it.
pub fn unless_overtaken<T, E>(steps: fn() -> T fails E | io.Error) -> T {
  steps() catch io.Error { reason: :missing, .. } {
    fail problems.refused(
      "another command took over the store, so nothing was changed: run it again"
    )
  }
}
