// The store's folder, its lock and the saved draft.
//
// Writers wait for each other by a lock that only the store's owner can open, and only change the
// store through a Turn, in case that lock is removed. Readers take no lock: the draft and `live`
// are each replaced by one rename, and a published release never changes.
import file_details
import io
import json
import unix { Process, ProcessControl }
import ./accounts { Account }
import ./drafts { Draft }
import ./limits { Name }
import ./problems
import ./publishing
import ./releases { Release }
import ./turns { Turn }

const draft_file = "draft.json"
const lock_file = "lock"

// The group's bits also show the rights that an ACL gives.
const others_may_write = 0o022
const others_may_open = 0o066

// The folder is only open to read, so nothing can be changed through it.
pub type Store { folder: io.Folder, owner: Int }

// The lock is held for as long as its Writer is, and the kernel frees it if the process is killed.
pub type Writer { pub readonly store: Store, turn: Turn, lock: io.File }

pub fn open_to_read(path: Path) -> Store {
  folder = io.Folder.open_to_read(path)
  owner = owner_of(folder)
  Store { folder, owner }
}

pub fn open_to_edit(path: Path) -> Writer {
  store = open_to_read(path)
  if store.owner != Process.user() {
    fail problems.refused("run this through sudo, as the account that owns the store")
  }

  // Whatever the caller's own umask is, everyone may read what's saved. A default ACL overrides any
  // umask, so each file and folder is also made with a mode that lets nobody else write it.
  _ = ProcessControl.umask(0o022)
  (lock, turn) = turns.unless_overtaken(() => {
    lock = take_lock(io.Folder.open_to_edit(path), store.owner)
    turn = turns.begin(path)
    publishing.finish(store.folder, turn)
    (lock, turn)
  })

  Writer { store, turn, lock }
}

// Whoever can open a file can lock it, and may still have it open after a chmod. So a lock that has
// been left open to others is refused, and never waited for.
fn take_lock(folder: io.Folder, owner: Int) -> io.File {
  file = folder.open_to_write(lock_file, mode: 0o600, durable: false)
  if is_open_to_others(file_details.metadata_of(file), others_may_open, owner) {
    fail problems.refused("other accounts may open the store's {lock_file} file, so remove it")
  }

  file.lock()
  file
}

fn is_open_to_others(metadata: unix.Metadata, rights: Int, owner: Int) -> Bool {
  (metadata.mode & rights) != 0 or (metadata.user != owner and metadata.user != 0)
}

// Fails if anyone else may write the folder, since they could forge approvals.
fn owner_of(folder: io.Folder) -> Int {
  metadata = file_details.metadata_of(folder)
  if (metadata.mode & others_may_write) != 0 {
    fail problems.refused("the store's folder must be writable only by its owner")
  }

  metadata.user
}

// Fails if anyone but the store's owner and root may write this file or folder in it.
fn Store.check_writers(self, path: Str) {
  metadata = file_details.metadata_in(@folder, path) else return
  if is_open_to_others(metadata, others_may_write, @owner) {
    fail problems.refused("the store's {path} must be writable only by the store's owner")
  }
}

// A draft, and the release that was live when it was read.
pub data State { draft: Draft, live: Release }

pub fn Store.load(self) -> State {
  claim if succeeds { result.draft.has_every_editor(result.live) }
  claim if succeeds {
    every ward: Name { result.draft.matches_live(ward, result.live) }
  }

  loop {
    live = @load_live()
    var draft = @read_draft()

    // `live` only moves forward, so if it hasn't moved, the draft was read under that release.
    if publishing.live_number(@folder) != live.number { continue }
    draft.reconcile(live) catch e { fail mismatched(e.ward) }
    draft.check_editors(live) catch e { fail mismatched(e.ward) }
    return State { draft, live }
  }
}

fn mismatched(ward: Str) -> problems.Problem {
  problems.damaged("{draft_file} doesn't match the recorded edits of {ward}")
}

fn Store.read_draft(self) -> Draft {
  @check_writers(draft_file)
  saved = @folder.read(draft_file) catch io.Error { reason: :missing, .. } { return Draft() }
  json.decode_saved<Draft>(saved) catch e { fail problems.damaged("{draft_file}: {e}") }
}

pub fn Writer.save_draft(self, draft: Draft) {
  turns.unless_overtaken(() => @turn.save(draft_file, json.encode(draft)))
}

pub fn Store.load_live(self) -> Release {
  live = publishing.load_live(@folder)
  for path in publishing.paths_of(@folder, live) { @check_writers(path) }
  live
}

pub fn Writer.publish(self, release: Release, releaser: Account, now: Moment) {
  turns.unless_overtaken(() => publishing.publish(@store.folder, @turn, release, releaser, now))
}
