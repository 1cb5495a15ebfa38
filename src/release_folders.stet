// A release on disk: a folder with WARD.csv for each ward, and evidence.json for all of them.
import io
import json { Json }
import ./accounts { Account }
import ./changes { Approved, Change }
import ./problems
import ./releases { Release }
import ./sheets { Digest, Sheet }

const evidence_file = "evidence.json"

data Evidence {
  release: Size,
  released_by: Account,
  released_at: Moment,
  wards: List<Change>,
  checksum: Digest?,  // of all the lines above it, or none in a release by an earlier version
}

Evidence is Json {
  is_saved = true

  // Only a missing checksum marks an earlier version's release. One that's null is damage.
  null_is_none = false
}

const checksum_label = `  "checksum": `

// Returns an evidence file with the right checksum in place of the one that it has. That has to be
// its last field, so that `head -n -2 evidence.json | sha256sum` gives the same.
fn with_checksum(text: Str) -> Text {
  (lines_above, _) = text.cut_text(checksum_label)
  "{lines_above}{checksum_label}\"{sheets.digest_of(lines_above)}\"\n}\n"
}

fn matches_checksum(saved: [u8]) -> Bool {
  saved.utf8() is some(text) and text == with_checksum(text)
}

// Fills an empty folder. Nothing is durable until the caller syncs it.
pub fn write(folder: io.Folder, release: Release, releaser: Account, now: Moment) {
  // A ward's file only ever gets the text of that ward's approved table.
  claim before write_file(_, name, text) {
    name == evidence_file or any ward, approved in release.wards {
      name == "{ward}.csv" and text == approved.sheet.text
    }
  }

  var wards = List<Change>()
  for ward in release.wards.keys().sorted() {
    write_file(folder, "{ward}.csv", release.wards[ward].sheet.text)
    wards.push(release.wards[ward].change)
  }

  evidence = Evidence {
    release: release.number,
    released_by: releaser,
    released_at: now,
    wards,
    checksum: "",  // It covers the printed text, so it's filled in afterward.
  }

  write_file(folder, evidence_file, with_checksum(json.pretty(json.encode(evidence))))
}

fn write_file(folder: io.Folder, name: Str, text: Str) {
  claim before io.Folder.create_new(_, path, _, _, _) { path == name }
  claim before io.File.add(_, bytes) { bytes == text }

  folder.create_new(name, replacing: none, mode: 0o444).add(text)
}

spec fn was_read(name: [u8], text: [u8]) -> Bool {
  any io.Folder.read(_, path, _) returned bytes { path == name and bytes == text }
}

// Fails unless the folder has just the tables that its evidence lists, byte for byte as they were
// approved, and that evidence matches any checksum that it has.
pub fn load(folder: io.Folder, number: Size) -> Release {
  // Each ward's file was read, and held just the text whose hash was approved.
  claim if succeeds {
    every ward, approved in result.wards { was_read("{ward}.csv", approved.sheet.text) }
  }

  claim if succeeds { result.number == number }

  saved = folder.read(evidence_file)
  evidence = json.decode_saved<Evidence>(saved) catch json.Error(e) {
    fail damage(number, "{evidence_file}: {e}")
  }

  if evidence.release != number { fail damage(number, "it has another release's evidence") }
  var release = Release(number)
  for change in evidence.wards {
    name = "{change.proposal.ward}.csv"
    if release.wards.has(change.proposal.ward) { fail damage(number, "{name} has two records") }
    sheet = exact_sheet(folder.read(name)) else fail damage(number, "{name} was altered")
    approved = Approved.of(sheet, change)
      else fail damage(number, "{name} doesn't have two approvals of its contents")
    release.put(approved)
  }

  for name in folder.list_names() {
    is_listed = name.strip_suffix(".csv") is some(ward) and release.wards.has(ward)
    if not is_listed and name != evidence_file { fail damage(number, "{name} has no evidence") }
  }

  if evidence.checksum is not none and not matches_checksum(saved) {
    fail damage(number, "{evidence_file} was altered")
  }

  release
}

// Returns none unless these are the very bytes that some table is published as.
fn exact_sheet(bytes: [u8]) -> Sheet? {
  claim if result is some(exact) { exact.text == bytes }

  text = try bytes.utf8()
  sheet = Sheet(sheets.from_csv(text) catch _ { return none })
  if sheet.text == text { sheet } else { none }
}

fn damage(number: Size, detail: Str) -> problems.Problem {
  problems.damaged("release {number}: {detail}")
}
