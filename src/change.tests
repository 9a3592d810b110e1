import bytes { Bytes }
import crc
import file_details
import system { FakeDisk }
import ./extents { Damaged }
import ./fixtures { ana, ana_ashore, ben, chloe, db, parsed }
import ./snapshot { Snapshot }

with Fs, Disk, FileInfo, FileControl = FakeDisk.new()

fn put_all(lines: [Str], tuning: Tuning = Tuning {}) {
  apply(db(), tuning, (edit change) => for line in lines { change.put(parsed(line)) })
}

fn profiles_in(store: Snapshot) -> List<Profile> {
  var profiles = List<Profile>()
  store.each_profile(profile => profiles.push(profile))
  profiles
}

test "the last version of a profile replaces the whole block" {
  init(db())
  put_all([chloe, ana, ben, ana_ashore], Tuning { flush_entries: each(1, 7, 100) })
  store = Snapshot.open(db())
  expect store.get("ana") == parsed(ana_ashore)
  expect profiles_in(store) == [parsed(ana_ashore), parsed(ben), parsed(chloe)]
}

test "a snapshot outlasts the files that it was opened from" {
  init(db())
  put_all([ana])
  before = Snapshot.open(db())
  put_all([ana_ashore])
  expect io.list_names("db") == ["000002.segment", "manifest"]
  expect profiles_in(before) == [parsed(ana)]
}

test "a delete counts each profile that it found once" {
  init(db())
  put_all([ana, ben])
  apply(db(), (edit change) => {
    change.put(parsed(chloe))
    expect change.delete(["chloe", "ana", "nobody", "ana"]) == 2
  })

  expect profiles_in(Snapshot.open(db())) == [parsed(ben)]
}

test "a merge keeps each live block whole, and drops the others" {
  init(db())
  put_all([ana, chloe])
  put_all([ana_ashore, ben])
  apply(db(), (edit change) => change.merge_all())
  expect io.list_names("db") == ["000003.segment", "manifest"]
  expect profiles_in(Snapshot.open(db())) == [parsed(ana_ashore), parsed(ben), parsed(chloe)]
  expect not io.read("db/000003.segment").contains("Petrel")
}

test "many small changes leave few segments" {
  init(db())
  for number in 0..75 { put_all([ben.replace(`"ben"`, "\"b{number}\"")]) }
  expect manifest.load(db()).segments.map(listing => listing.row_count) == [64, 8, 1, 1, 1]
}

test "verify notices two live versions of a profile" {
  init(db())
  put_all([ana, ben])
  put_all([ana_ashore])
  var forged = Manifest()
  for listing in manifest.load(db()).segments { forged.add(listing.footer, listing.row_count) }
  manifest.save(db(), forged)
  expect snapshot.verify(db()) fails Damaged { path: "db", problem: "it has two versions of ana" }
}

data UncheckedManifest { segments: List<Listing>, next_number: Size }

UncheckedManifest is Bytes { is_saved = true }

test "a manifest whose next number is in use is refused, and its segments are kept" {
  init(db())
  put_all([ana])
  next_number = each(1, 2)
  body = bytes.encode(UncheckedManifest { segments: manifest.load(db()).segments, next_number })
  io.save("db/manifest", concat(["crew store 1\n", crc.crc32c(0, body).le_bytes(), body]))
  if next_number == 1 {
    expect put_all([ben]) fails Damaged { path: "db/manifest", .. }
  } else {
    expect put_all([ben]) succeeds
  }

  expect io.exists("db/000001.segment")
}

type GaveUp {}

test "a change that fails leaves nothing behind" {
  init(db())
  put_all([ana])
  expect apply(db(), Tuning { flush_entries: 1 }, (edit change) => {
    change.put(parsed(ana_ashore))
    fail GaveUp {}
  }) fails GaveUp {}

  expect io.list_names("db") == ["000001.segment", "manifest"]
  expect profiles_in(Snapshot.open(db())) == [parsed(ana)]
}

test "a killed change's files are removed, and other people's aren't" {
  init(db())
  for name in ["000001.segment", "000007.segment", "7.segment", "notes"] {
    io.save("db/{name}", "x")
  }

  put_all([ana])
  expect io.list_names("db") == ["000001.segment", "7.segment", "manifest", "notes"]
  expect profiles_in(Snapshot.open(db())) == [parsed(ana)]
}

test "a store that has lost its manifest isn't taken for an empty one" {
  init(db())
  put_all([ana])
  io.remove("db/manifest")
  expect init(db()) fails Damaged { path: "db", problem: "the manifest is missing" }
  expect put_all([ben]) fails Damaged { path: "db", problem: "the manifest is missing" }
  expect io.list_names("db") == ["000001.segment"]
}

test "a backup that's moved into place during a change is left whole" {
  init(db())
  put_all([ana])
  put_all([ben])
  io.rename("db", "backup")
  init(db())
  apply(db(), (edit change) => {
    io.rename("db", "aside")
    io.rename("backup", "db")
    _ = change.delete(["nobody"])
  })

  expect profiles_in(Snapshot.open(db())) == [parsed(ana), parsed(ben)]
}

test "a change keeps the permissions that the store's files were given" {
  init(db())
  put_all([ana, ben])
  mode = each(0o600, 0o660)
  for name in io.list_names("db") { file_details.chmod("db/{name}", mode) }

  if each(true, false) {
    put_all([chloe])
  } else {
    apply(db(), (edit change) => change.merge_all())
  }

  for name in io.list_names("db") {
    expect (name, file_details.metadata_in(db(), name)?.mode) == (name, some(mode))
  }
}
