// The store's folder, its lock and the saved draft.
import file_details
import io
import json
import unix { Process, ProcessControl }
import ./changes { Person }
import ./drafts { Draft }
import ./limits { Name }
import ./problems
import ./publishing
import ./releases { Release }

const draft_file = "draft.json"
const others_may_write = 0o022  // The group's bit also shows a right that an ACL gives.

// The lock is held for as long as the Store is, and the kernel frees it if the process is killed.
pub type Store { folder: io.Folder, owner: Int, lock: io.Lock }

pub fn open_to_read(path: Path) -> Store {
  folder = io.Folder.open_to_read(path)
  owner = owner_of(folder)
  lock = folder.lock(shared: true)
  Store { folder, owner, lock }
}

pub fn open_to_edit(path: Path) -> Store {
  folder = io.Folder.open_to_edit(path)
  owner = owner_of(folder)
  if owner != Process.user() {
    fail problems.refused("run this through sudo, as the account that owns the store")
  }

  // Whatever the caller's own umask is, everyone may read what's saved. A default ACL overrides any
  // umask, so each file and folder is also made with a mode that lets nobody else write it.
  _ = ProcessControl.umask(0o022)
  lock = folder.lock()

  // A command that was killed may have left a rename that a power cut could still undo.
  folder.sync()
  Store { folder, owner, lock }
}

// Fails if anyone else may write the folder, since they could forge approvals.
fn owner_of(folder: io.Folder) -> Int {
  metadata = file_details.metadata_of(folder)
  if (metadata.mode & others_may_write) != 0 {
    fail problems.refused("the store's folder must be writable only by its owner")
  }

  metadata.user
}

// Fails if anyone but the store's owner and root may write this file or folder in it.
fn Store.check_writers(self, path: Str) {
  metadata = file_details.metadata_in(@folder, path) else return
  if (metadata.mode & others_may_write) != 0 or (metadata.user != @owner and metadata.user != 0) {
    fail problems.refused("the store's {path} must be writable only by the store's owner")
  }
}

pub fn Store.load_draft(self, live: Release) -> Draft {
  claim if succeeds { result.has_every_editor(live) }
  claim if succeeds {
    every ward: Name { result.matches_live(ward, live) }
  }

  var draft = @read_draft()
  draft.reconcile(live) catch e { fail mismatched(e.ward) }
  draft.check_editors(live) catch e { fail mismatched(e.ward) }
  draft
}

fn mismatched(ward: Str) -> problems.Problem {
  problems.damaged("{draft_file} doesn't match the recorded edits of {ward}")
}

fn Store.read_draft(self) -> Draft {
  @check_writers(draft_file)
  saved = @folder.read(draft_file) catch io.Error { reason: :missing, .. } { return Draft() }
  json.decode_saved<Draft>(saved) catch e { fail problems.damaged("{draft_file}: {e}") }
}

pub fn Store.save_draft(self, draft: Draft) {
  @folder.save(draft_file, json.encode(draft), mode: 0o644)
}

pub fn Store.load_live(self) -> Release {
  live = publishing.load_live(@folder)
  for path in publishing.paths_of(@folder, live) { @check_writers(path) }
  live
}

pub fn Store.publish(self, release: Release, person: Person, now: Moment) {
  publishing.publish(@folder, release, person, now)
}
