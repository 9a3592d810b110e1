import system { FakeDisk }
import ./fixtures { rewrite_feed }

with Fs, Disk, FileInfo, FileControl = FakeDisk.new()

fn rest_of(edit input: Feed) -> List<Text> {
  var lines = List<Text>()
  while input.read_line() is some(line) { lines.push(line.utf8_lossy()) }
  lines
}

test "a file that's left alone gives its lines, however they start and end" {
  pieces = ["", "a", "\n", "\r\n", "\r", "\u{feff}"]
  io.save("feed", each(pieces) + each(pieces) + each(pieces))
  var input = Feed.open("feed"), expected = List<Text>()
  io.reader("feed").each_line(line => expected.push(line.utf8_lossy()))
  expect rest_of(edit input) == expected
}

test "a change is noticed even if it's undone, time and all, before the end" {
  original = "old\n".repeat(100_000)
  io.save("feed", original)
  var input = Feed.open("feed")
  expect input.read_line() == "old".bytes

  rewrite_feed(:keeping_its_time, "new\n".repeat(100_000))
  for _ in 0..50_000 { _ = input.read_line() }
  rewrite_feed(:keeping_its_time, original)
  expect rest_of(edit input) fails Changed { name: "feed" }
}
