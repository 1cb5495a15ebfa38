// The store's folder, its lock and the saved draft.
import file_details
import io
import json
import unix { Process, ProcessControl }
import ./changes { Person }
import ./drafts { Draft }
import ./limits { Name }
import ./problems
import ./publishing
import ./releases { Release }

const draft_file = "draft.json"

// The lock is held for as long as the Store is, and the kernel frees it if the process is killed.
pub type Store { folder: io.Folder, lock: io.Lock }

pub fn open_to_read(path: Path) -> Store {
  folder = io.Folder.open_to_read(path)
  _ = owner_of(folder)
  lock = folder.lock(shared: true)
  Store { folder, lock }
}

pub fn open_to_edit(path: Path) -> Store {
  folder = io.Folder.open_to_edit(path)
  if owner_of(folder) != Process.user() {
    fail problems.refused("run this through sudo, as the account that owns the store")
  }

  // Whatever the caller's own umask is, everyone may read what's saved and nobody else may write
  // it.
  _ = ProcessControl.umask(0o022)
  lock = folder.lock()

  // A command that was killed may have left a rename that a power cut could still undo.
  folder.sync()
  Store { folder, lock }
}

// Fails if anyone else may write the folder, since they could forge approvals.
fn owner_of(folder: io.Folder) -> Int {
  metadata = file_details.metadata_of(folder)
  if (metadata.mode & 0o022) != 0 {
    fail problems.refused("the store's folder must be writable only by its owner")
  }

  metadata.user
}

pub fn Store.load_draft(self, live: Release) -> Draft {
  claim if succeeds { result.has_every_editor(live) }
  claim if succeeds {
    every ward: Name { result.matches_live(ward, live) }
  }

  var draft = @read_draft()
  draft.reconcile(live) catch e { fail mismatched(e.ward) }
  draft.check_editors(live) catch e { fail mismatched(e.ward) }
  draft
}

fn mismatched(ward: Str) -> problems.Problem {
  problems.damaged("{draft_file} doesn't match the recorded edits of {ward}")
}

fn Store.read_draft(self) -> Draft {
  saved = @folder.read(draft_file) catch io.Error { reason: :missing, .. } { return Draft() }
  json.decode_saved<Draft>(saved) catch e { fail problems.damaged("{draft_file}: {e}") }
}

pub fn Store.save_draft(self, draft: Draft) { @folder.save(draft_file, json.encode(draft)) }

pub fn Store.load_live(self) -> Release { publishing.load_live(@folder) }

pub fn Store.publish(self, release: Release, person: Person, now: Moment) {
  publishing.publish(@folder, release, person, now)
}
