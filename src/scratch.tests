import file_details
import system { FakeDisk }
import ./change
import ./fixtures { db }

with Fs, Disk, FileInfo, FileControl = FakeDisk.new()

test "a file has the manifest's permissions, or is private if there's none" {
  expect file_details.metadata_of(create(db())).mode == 0o600
  change.init(db())
  mode = each(0o400, 0o600, 0o660)
  file_details.chmod("db/manifest", mode)
  expect file_details.metadata_of(create(db())).mode == mode
}

test "files have no name and their own contents, even if a killed command left the name" {
  change.init(db())
  if each(false, true) { db().save(file_name, "") }
  (first, second) = (create(db()), create(db()))
  first.add("one")
  second.add("two")
  expect db().list_names() == ["manifest"]
  expect first.read_all() == "one".bytes and second.read_all() == "two".bytes
}
