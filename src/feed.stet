// The lines that a put reads. If they come from a file, they're all from one version of it.
//
// A file's size and time show most writes, but not one by `cp -p`, through a mapping or within a
// tick of the disk's clock. So a file is also read a second time, and has to give the same lines.
import crc
import io

pub data Changed { name: Text }

pub type Feed {
  pub readonly reader: io.Reader,
  origin: Origin?,    // none for a pipe, a terminal or a put's own copy
  checksum: u64 = 0,  // of the lines that have been read
}

data Origin { file: io.File, at_first: io.Stat }

// Reads standard input if there's no path.
pub fn Feed.open(path: Path?) -> Feed {
  opened = if path is some(named) { io.open(named) } else { io.open_stdin() }
  file = take opened else return Feed { origin: origin_of_stdin(), reader: io.stdin() }
  at_first = file.stat()
  if at_first.kind != :file { return Feed.unwatched(file) }
  Feed { reader: file.reader(), origin: Origin { file, at_first } }
}

// Standard input is read like a pipe if it's partly read or open for writing too, but it may still
// be a file.
fn origin_of_stdin() -> Origin? {
  if (try io.stat("/dev/stdin")).kind != :file { return none }
  file = io.open("/dev/stdin")
  Origin { at_first: file.stat(), file }
}

// This is for input that nobody can write over.
pub fn Feed.unwatched(take file: io.File) -> Feed {
  Feed { reader: file.into_reader(), origin: none }
}

// Returns none at the end, but only once the file is known not to have changed.
pub fn Feed.read_line(edit self) -> List<u8>? {
  claim if succeeds and result is none { last io.Reader.read_line returned none }

  origin = @origin else return @reader.read_line()
  {
    if @reader.read_line() is some(line) {
      @checksum = with_line(@checksum, line)
      return line
    }

    if origin.checksum_of_last(@reader.position()) != @checksum { fail origin.changed() }
  } catch io.Error { reason: :busy, .. } {
    fail origin.changed()  // It has become shorter.
  }

  origin.fail_if_written()
  none
}

// Reads the rest of a file, to learn whether it has changed. It never waits for a pipe.
pub fn Feed.fail_if_changed(edit self) {
  (@origin else return).fail_if_written()
  while @read_line() is not none {}
}

// A put skips empty lines, so they don't count.
fn with_line(checksum: u64, line: [u8]) -> u64 {
  if line.is_empty() { checksum } else { crc.crc64(crc.crc64(checksum, line), "\n") }
}

// The input is the end of the file, since another program may have read the start.
fn Origin.checksum_of_last(self, byte_count: Size) -> u64 {
  start = Size.of(@at_first.size - byte_count) else 0  // A file in /proc has more than its size.
  var again = @file.reader(at: start), checksum: u64 = 0

  // A reader only drops this by itself at the very start of a file.
  _ = again.fill(byte_order_mark.size)
  if again.buffered().starts_with(byte_order_mark) { again.skip(byte_order_mark.size) }
  again.each_line(line => checksum = with_line(checksum, line))
  checksum
}

const byte_order_mark = "\u{feff}"

fn Origin.fail_if_written(self) {
  now = @file.stat()
  if (now.size, now.modified) != (@at_first.size, @at_first.modified) { fail @changed() }
}

fn Origin.changed(self) -> Changed { Changed { name: @file.name } }
