import system { FakeDisk }

with Fs, Disk, FileInfo, FileControl = FakeDisk.new()

// Row n has the key 2n + 1, so even keys are missing.
fn row_of(number: Size, size: Size) -> Row {
  Row { key: (2 * number + 1).zero_pad(4), value: List.filled(size, u8.wrap(number)) }
}

fn write_rows(sizes: [Size]) -> Directory {
  var out = extents.Writer(io.create_new("rows", replacing: none)), builder = Builder()
  for number, size in sizes { builder.add(row_of(number, size), edit out) }
  directory = builder.finish(edit out)
  out.finish()
  directory
}

test "every row is found by its key and by its number" {
  sizes = List.filled_by(each(0, 1, 200), n => Size([0, 10, 5000, 40_000, 9000][n % 5]))
  directory = write_rows(sizes)
  file = io.open("rows")
  var reader = Reader(file, directory)
  for key in reverse 0..=2 * sizes.size {
    expect reader.rows_before(key.zero_pad(4)) == key / 2
    expect reader.find(key.zero_pad(4)) == if key % 2 == 1 { key / 2 } else { none }
  }

  for number, size in sizes { expect reader.row(number) == row_of(number, size) }
}

test "a large row has a page to itself" {
  expect write_rows([1, 1, 40_000, 1]).pages.map(page => page.first_row) == [0, 2, 3]
}

test "a damaged page is reported, and the others can still be read" {
  directory = write_rows([10_000, 10_000])
  var stored = io.read("rows")
  if each(true, false) { stored[15_000] ^= 1 } else { stored.truncate(15_000) }
  io.save("rows", stored)

  file = io.open("rows")
  var reader = Reader(file, directory)
  expect reader.row(0) == row_of(0, 10_000)
  expect reader.row(1) fails extents.Damaged { path: "rows", .. }
}
