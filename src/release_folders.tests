import system { FakeDisk }
import ./changes { Proposal }
import ./problems { Problem }
import ./samples { ann, bob, cy, noon, sheet_of }

with Fs, Disk, FileInfo, FileControl = FakeDisk.new()

fn approved(ward: Str, sheet: Sheet) -> Approved {
  proposal = Proposal {
    ward,
    edit_number: 1,
    replaces: none,
    contents: sheet.digest,
    editors: [ann],
  }

  var change = Change(proposal)
  for person in [bob, cy] { change.approve(person, proposal.code(), noon) }
  Approved.of(sheet, change) else panic("two people approved it")
}

fn written() -> io.Folder {
  var release = Release(7)
  release.put(approved("icu", sheet_of("zorvex", 5)))
  release.put(approved("nicu", sheet_of("zorvex", 1)))
  folder = io.Folder.open_or_create("r")
  write(folder, release, ann, noon)
  folder
}

fn alter(name: Str, from: Str, to: Str) {
  Fs.files["r/{name}"] = copy io.read_text("r/{name}").replace(from, to).bytes
}

fn alter_evidence(change: fn(edit Evidence)) {
  var evidence = json.decode_saved<Evidence>(io.read("r/evidence.json"))
  change(edit evidence)
  Fs.files["r/evidence.json"] = json.encode(evidence).into_bytes()
}

fn damage_in(folder: io.Folder) -> Text {
  _ = load(folder, 7) catch e {
    return match e {
      Problem(found) => found.message
      io.Error(failure) => "{failure}"
    }
  }

  "none"
}

test "a release reads back" {
  release = load(written(), 7)
  expect release.wards.keys() == ["icu", "nicu"]
  expect release.wards["icu"].sheet.text == sheet_of("zorvex", 5).text
  expect release.wards["nicu"].change == approved("nicu", sheet_of("zorvex", 1)).change
}

test "a table that isn't the approved one is found" {
  folder = written()
  (to, expected) = each(
    (",50\n", "doesn't have two approvals"),
    (",1\n", "doesn't have two approvals"),
    (",5.0\n", "was altered"),
    (",", "was altered"),
  )
  alter("icu.csv", ",5\n", to)
  expect damage_in(folder).contains("icu.csv {expected}")
}

test "approval by the editor, or twice by one person, is found" {
  folder = written()
  alter("evidence.json", "61003", each("61001", "61002"))
  expect damage_in(folder).contains("evidence.json: ")
}

test "evidence that's incomplete or misplaced is found" {
  folder = written()
  alter_evidence((edit evidence) => evidence.wards.truncate(1))
  expect damage_in(folder).contains("nicu.csv has no evidence")
  alter_evidence((edit evidence) => evidence.wards.push(copy evidence.wards[0]))
  expect damage_in(folder).contains("icu.csv has two records")
  alter_evidence((edit evidence) => {
    var change = Change(evidence.wards[0].proposal)
    change.approve(bob, change.proposal.code(), noon)
    evidence.wards = [change]
  })

  expect damage_in(folder).contains("icu.csv doesn't have two approvals")
  alter_evidence((edit evidence) => evidence.release = 6)
  expect damage_in(folder).contains("another release's evidence")
}

test "evidence that names no editor is found" {
  folder = written()
  compact = json.encode(json.decode_saved<Evidence>(io.read("r/evidence.json")))
  Fs.files["r/evidence.json"] = copy compact.replace(`[{"uid":61001,"name":"ann"}]`, "[]").bytes
  expect damage_in(folder).contains("must name an editor")
}

test "a change to any byte of the evidence is found" {
  folder = written()
  published = io.read("r/evidence.json")
  for at, byte in published {
    replacements: List<List<u8>> = [[], [byte ^ 1], [byte ^ 0x20], [byte, byte]]
    for replacement in replacements {
      Fs.files["r/evidence.json"] = published[..at] + replacement + published[at + 1..]
      expect damage_in(folder) != "none"
    }
  }
}

test "so is any value that's been blanked, and any line that's lost" {
  folder = written()
  published = io.read_text("r/evidence.json")
  for line in published.lines() {
    var damaged: List<Text> = [published.replace("{line}\n", "")]
    if line.trim_suffix(",").cut(':') is (name, some(value)) {
      for blank in ["null", `""`, "0"] {
        damaged.push(published.replace("{name}:{value}", "{name}: {blank}"))
      }
    }

    for text in damaged {
      Fs.files["r/evidence.json"] = copy text.bytes
      expect damage_in(folder) != "none"
    }
  }
}

test "a missing file is found" {
  folder = written()
  folder.remove(each("icu.csv", "evidence.json"))
  expect load(folder, 7) fails io.Error { reason: :missing, .. }
}

test "a stray file is found" {
  folder = written()
  folder.save("icu.CSV", "")
  expect damage_in(folder).contains("icu.CSV has no evidence")
}
