// Makes a release live in one step, by renaming a symbolic link.
//
// The link `next` points to a release's folder from before that's in place until `live` does. So a
// folder that's newer than `live` is unfinished just when `next` points to it, and no other is ever
// removed.
import file_details
import io
import ./accounts { Account }
import ./problems
import ./release_folders
import ./releases { Release }
import ./turns { Turn }

// Where things wait in a writer's own folder, until they're put in the store.
const staged_release = "staged-release"
const empty_folder = "empty-folder"

fn folder_name(number: Size) -> Text { "releases/{number.zero_pad(6)}" }

// Returns the number of the release that a link points to, or none if there's no such link.
fn linked_number(top: io.Folder, link: Str) -> Size? {
  target = file_details.link_target_in(top, link) catch io.Error { reason: :missing, .. } {
    return none
  }

  number =
    number_of(target.utf8_lossy()) else fail problems.damaged("{link} doesn't point to a release")
  number
}

fn number_of(name: Str) -> Size? {
  number = try Size.of(try (try name.strip_prefix("releases/")).to_int())
  if number > 0 and folder_name(number) == name { number } else { none }
}

pub fn live_number(top: io.Folder) -> Size { linked_number(top, "live") else 0 }

pub fn load_live(top: io.Folder) -> Release {
  // A release may be under way, so keep this order. A folder that's listed had `next` before it,
  // and if that link has gone when it's read, `live` has taken its place.
  names = top.list_names("releases") catch io.Error { reason: :missing, .. } { List<Text>() }
  unfinished = linked_number(top, "next")
  number = live_number(top)
  for name in names {
    if number_of("releases/{name}") is some(other) and other > number and other != unfinished {
      fail problems.damaged("release {other} was published, but live doesn't point to it")
    }
  }

  if number == 0 { return Release.none_yet() }
  release_folders.load(top.subfolder(folder_name(number)), number)
}

// Returns the paths of a release's files, and of the folders that hold them.
pub fn paths_of(top: io.Folder, release: Release) -> List<Text> {
  var paths: List<Text> = ["releases"]
  if release.number == 0 { return paths }
  folder = folder_name(release.number)
  paths.push(folder)
  for name in top.list_names(folder) { paths.push("{folder}/{name}") }
  paths
}

// `release` follows what `load_live` returned in this turn.
pub fn publish(top: io.Folder, turn: Turn, release: Release, releaser: Account, now: Moment) {
  // Nothing is put in the store until the release has been written, synced and read back intact.
  claim before io.Folder.sync_tree(_, _) { release_folders.write returned _ }
  claim before Turn.put(_, _, _) {
    io.Folder.sync_tree returned _ and release_folders.load returned _
  }

  // Each step is durable before the next, or a power cut could leave the folder without `next`.
  claim before Turn.put(_, name, _) { name != staged_release or Turn.put(at: "next") returned _ }
  claim before Turn.put(_, _, at) { at != "live" or Turn.put(name: staged_release) returned _ }
  claim if succeeds { Turn.put(at: "live") returned _ }

  stage(turn, release, releaser, now)
  make_live(top, turn, release.number)

  // The release is live, even if another writer has overtaken this one and has to do the rest.
  finish(top, turn) catch io.Error { reason: :missing, .. } {}
}

// Prepares a release in the writer's own folder, and leaves the rest of the store alone.
fn stage(turn: Turn, release: Release, releaser: Account, now: Moment) {
  turn.folder.make_folders(staged_release, mode: 0o755, durable: false)
  folder = turn.folder.subfolder(staged_release)
  release_folders.write(folder, release, releaser, now)
  folder.sync_tree()
  _ = release_folders.load(folder, release.number)
}

// Moves the staged release to its place, over any that was left unfinished, and points `live` to
// it.
fn make_live(top: io.Folder, turn: Turn, number: Size) {
  if not top.exists("releases") {
    turn.folder.make_folders(empty_folder, mode: 0o755, durable: false)
    turn.put(empty_folder, "releases")
  }

  place = folder_name(number)
  put_link(turn, "next", place)
  if top.exists(place) { turn.discard(place) }
  turn.put(staged_release, place)
  put_link(turn, "live", place)
}

fn put_link(turn: Turn, link: Str, target: Str) {
  file_details.make_symlink_below(turn.folder, link, target)
  turn.put(link, link)
}

// Removes `next` once its release is live. A writer begins with this, in case the last was killed.
pub fn finish(top: io.Folder, turn: Turn) {
  if linked_number(top, "next") == live_number(top) { turn.discard("next") }
}
