// The profiles that a put reads, one to a line.
//
// A put asks two things about its input. A stream may keep it waiting, so that's copied before the
// put takes its turn. A file may be written over, so that's watched. Standard input can be both:
//
//     input                                                     stream  watched
//     a file, by name or as the whole of standard input         no      yes
//     a file as standard input, partly read or open to write    yes     yes
//     a pipe or a terminal                                      yes     no
//     the put's own copy of a stream                            no      no
//
// A file's size and time show most writes, but not one by `cp -p`, through a mapping or within a
// tick of the disk's clock. So a file is also read a second time, and has to give the same lines.
import crc
import io
import json
import ./change { Change }
import ./profile { Profile }

pub data BadLine { number: Size, problem: Text }
pub data Changed { name: Text }

pub type Feed {
  pub readonly reader: io.Reader,
  origin: Origin?,        // the file that's watched, if there is one
  line_number: Size = 0,  // of the last line that was asked for
  checksum: u64 = 0,      // of the lines that have been read
}

data Origin { file: io.File, at_first: io.Stat }

// Reads standard input if there's no path.
pub fn Feed.open(path: Path?) -> Feed {
  opened = if path is some(named) { io.open(named) } else { io.open_stdin() }
  file = take opened else return Feed { origin: origin_of_stdin(), reader: io.stdin() }
  at_first = file.stat()
  if at_first.kind != :file { return Feed.unwatched(file) }
  Feed { reader: file.reader(), origin: Origin { file, at_first } }
}

// Standard input is read as a stream if it's partly read or open for writing too, but it may still
// be a file.
fn origin_of_stdin() -> Origin? {
  if (try io.stat("/dev/stdin")).kind != :file { return none }
  file = io.open("/dev/stdin")
  Origin { at_first: file.stat(), file }
}

// This is for input that nobody can write over.
fn Feed.unwatched(take file: io.File) -> Feed { Feed { reader: file.into_reader(), origin: none } }

pub fn Feed.is_stream(self) -> Bool { @reader.size() is none }

const copy_buffer_bytes = 1 << 16

// Reads the input to its end, and returns a copy that never has to be waited for. A bad line is
// reported without waiting for the rest.
pub fn Feed.copy_to(edit self, take file: io.File) -> Feed {
  var buffer = List<u8>()
  while @read_line() is some(line) {
    _ = @profile_in(line)
    buffer.extend(line)
    buffer.push('\n')
    if buffer.size >= copy_buffer_bytes {
      file.add(buffer)
      buffer.clear()
    }
  }

  file.add(buffer)
  Feed.unwatched(file)
}

// Returns how many profiles it has put.
pub fn Feed.put_into(edit self, edit draft: Change) -> Size {
  claim if succeeds { draft.keeps_ids_unique(old draft) }

  var stored = 0
  while @read_line() is some(line) {
    invariant draft.keeps_ids_unique(old draft)

    draft.put(@profile_in(line) else continue)
    stored += 1
  }

  stored
}

// Parses the line that has just been read, and returns none if it's blank.
fn Feed.profile_in(edit self, line: [u8]) -> Profile? {
  parse_line(line, @line_number) catch bad_line {
    @fail_if_changed()  // The line may be made of two versions, and be in neither.
    fail bad_line
  }
}

fn parse_line(line: [u8], number: Size) -> Profile? {
  if line.trim().is_empty() { return none }
  parsed = json.decode_strict<Profile>(line) catch e { fail BadLine { number, problem: "{e}" } }
  if parsed.objection() is some(problem) { fail BadLine { number, problem } }
  parsed
}

// Returns none at the end, but only once the file is known not to have changed.
fn Feed.read_line(edit self) -> List<u8>? {
  claim if succeeds and result is none { last io.Reader.read_line returned none }

  @line_number += 1
  origin = @origin else return @reader.read_line()
  {
    if @reader.read_line() is some(line) {
      @checksum = with_line(@checksum, line)
      return line
    }

    if origin.checksum_of_last(@reader.position()) != @checksum { fail origin.changed() }
  } catch io.Error { reason: :busy, .. } {
    fail origin.changed()  // It has become shorter.
  }

  origin.fail_if_written()
  none
}

// Reads the rest of a file, to learn whether it has changed. It never waits for a pipe.
fn Feed.fail_if_changed(edit self) {
  (@origin else return).fail_if_written()
  while @read_line() is not none {}
}

// A put skips empty lines, so they don't count.
fn with_line(checksum: u64, line: [u8]) -> u64 {
  if line.is_empty() { checksum } else { crc.crc64(crc.crc64(checksum, line), "\n") }
}

// The input is the end of the file, since another program may have read the start.
fn Origin.checksum_of_last(self, byte_count: Size) -> u64 {
  start = Size.of(@at_first.size - byte_count) else 0  // A file in /proc has more than its size.
  var again = @file.reader(at: start), checksum: u64 = 0

  // A reader only drops this by itself at the very start of a file.
  _ = again.fill(byte_order_mark.size)
  if again.buffered().starts_with(byte_order_mark) { again.skip(byte_order_mark.size) }
  again.each_line(line => checksum = with_line(checksum, line))
  checksum
}

const byte_order_mark = "\u{feff}"

fn Origin.fail_if_written(self) {
  now = @file.stat()
  if (now.size, now.modified) != (@at_first.size, @at_first.modified) { fail @changed() }
}

fn Origin.changed(self) -> Changed { Changed { name: @file.name } }
