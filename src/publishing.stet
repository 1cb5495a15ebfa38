// Makes a release live in one step, by renaming a symbolic link.
//
// The link `next` is made before the release's folder, and renaming it to `live` is the step that
// publishes. So a folder is unfinished just when `next` points to it, and no other is ever removed.
import file_details
import io
import ./changes { Person }
import ./problems
import ./release_folders
import ./releases { Release }

fn folder_name(number: Size) -> Text { "releases/{number.zero_pad(6)}" }

// Returns the number of the release that a link points to, or none if there's no such link.
fn linked_number(top: io.Folder, link: Str) -> Size? {
  target = file_details.link_target_in(top, link) catch io.Error { reason: :missing, .. } {
    return none
  }

  number =
    number_of(target.utf8_lossy()) else fail problems.damaged("{link} doesn't point to a release")
  number
}

fn number_of(name: Str) -> Size? {
  number = try Size.of(try (try name.strip_prefix("releases/")).to_int())
  if number > 0 and folder_name(number) == name { number } else { none }
}

pub fn live_number(top: io.Folder) -> Size { linked_number(top, "live") else 0 }

pub fn load_live(top: io.Folder) -> Release {
  // A release may be under way, so keep this order. A folder that's listed had `next` before it,
  // and if that link has gone when it's read, it has become `live`.
  names = top.list_names("releases") catch io.Error { reason: :missing, .. } { List<Text>() }
  unfinished = linked_number(top, "next")
  number = live_number(top)
  for name in names {
    if number_of("releases/{name}") is some(other) and other > number and other != unfinished {
      fail problems.damaged("release {other} was published, but live doesn't point to it")
    }
  }

  if number == 0 { return Release.none_yet() }
  release_folders.load(top.subfolder(folder_name(number)), number)
}

// Returns the paths of a release's files, and of the folders that hold them.
pub fn paths_of(top: io.Folder, release: Release) -> List<Text> {
  var paths: List<Text> = ["releases"]
  if release.number == 0 { return paths }
  folder = folder_name(release.number)
  paths.push(folder)
  for name in top.list_names(folder) { paths.push("{folder}/{name}") }
  paths
}

// The caller holds the store's lock, and `release` follows what `load_live` returned under it.
pub fn publish(top: io.Folder, release: Release, person: Person, now: Moment) {
  // The link moves only after the release has been written, synced and read back intact.
  claim before io.Folder.sync_tree(_, _) { release_folders.write returned _ }
  claim before io.Folder.rename(_, _, _, _, _) {
    io.Folder.sync_tree returned _ and release_folders.load returned _
  }

  // `next` is synced before its folder is made, or a power cut could leave the folder without it.
  claim before io.Folder.make_folders(_, _, _) { io.Folder.sync returned _ }
  claim before file_details.make_symlink_below(_, _, _) { not io.Folder.sync called }

  claim if succeeds { io.Folder.rename returned _ }

  name = folder_name(release.number)
  if linked_number(top, "next") != release.number {
    top.remove("next")
    file_details.make_symlink_below(top, "next", name)
  }

  top.sync()
  top.remove_tree(name)
  top.make_folders(name, mode: 0o755)
  folder = top.subfolder(name)
  release_folders.write(folder, release, person, now)
  folder.sync_tree()
  _ = release_folders.load(folder, release.number)
  top.rename("next", "live")
}
