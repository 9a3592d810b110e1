// A file of values that are written once, and can each be read and verified alone.
//
// A value's checksum is kept by whatever points to it, and not beside it. So a reader also notices
// bytes that are intact but in the wrong place, as when two files have been swapped.
import bytes { Anywhere, Bytes }
import crc
import io

pub data Extent { at: Size, size: Size, checksum: u32 }

pub data Damaged { path: Text, problem: Text }

pub fn damaged(file: io.File, problem: Str) -> Damaged { Damaged { path: file.name, problem } }

pub fn load<T: Bytes<Anywhere> + Owned>(file: io.File, extent: Extent) -> T {
  claim if succeeds {
    any io.File.read_exact(_, at, size) returned some(stored) {
      at == extent.at and size == extent.size and crc.crc32c(0, stored) == extent.checksum
    }
  }

  stored = file.read_exact(extent.at, extent.size) else fail damaged(file, "it's cut short")
  if crc.crc32c(0, stored) != extent.checksum { fail damaged(file, "a checksum doesn't match") }
  bytes.try_decode<T>(stored) else fail damaged(file, "a value can't be decoded")
}

const buffer_bytes = 1 << 20

pub type Writer { file: io.File, written: Size = 0, buffer: List<u8> = [] }

// The file has to be empty.
pub fn Writer.new(take file: io.File) -> Writer { Writer { file } }

pub fn Writer.add<T: Bytes<Anywhere>>(edit self, value: T) -> Extent {
  if @buffer.size >= buffer_bytes { @flush() }
  start = @buffer.size
  bytes.encode_to(value, edit @buffer)
  encoded = @buffer[start..]
  Extent { at: @written + start, size: encoded.size, checksum: crc.crc32c(0, encoded) }
}

// Makes the contents durable, but not the file's name.
pub fn Writer.finish(take self) {
  claim if succeeds { io.File.sync returned _ }
  claim before io.File.add(_, _) { io.File.sync never called }

  @flush()
  @file.sync()
}

fn Writer.flush(edit self) {
  @file.add(@buffer)
  @written += @buffer.size
  @buffer.clear()
}
