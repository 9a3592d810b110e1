// The manifest says which segments make up a store. It's the only file that's ever replaced, so
// saving it is what commits a change.
import bitset { BitSet }
import bytes { Bytes }
import crc
import io
import ./extents { Damaged, Extent }
import ./folders { NoStore }

pub const file_name = "manifest"
const magic = "crew store 1\n"

pub type Manifest { pub readonly segments: List<Listing> = [], pub readonly next_number: Size = 1 }
  claim every listing in @segments { listing.number < @next_number }
  // allow(slow-guard): merges keep the segments few.
  claim every j in 0..@segments.size {
    every i in 0..j { @segments[i].number < @segments[j].number }
  }
  // So a number that has been listed is never given to another segment.
  claim every method { @next_number >= old @next_number }

pub Manifest is Bytes { is_saved = true }

pub data Listing {
  number: Size,
  footer: Extent,
  row_count: Size,
  deleted: BitSet,  // rows, and not entries, so that a block can only be deleted whole
}

pub fn Listing.is_live(self, row: Size) -> Bool { row < @row_count and not @deleted.has(row) }

pub fn Listing.has_live_rows(self) -> Bool {
  any row in 0..@row_count { @is_live(row) }
}

pub fn Listing.live_count(self) -> Size { @row_count - @deleted.count() }

pub fn Manifest.new() -> Manifest { Manifest {} }

pub spec fn Manifest.is_live(self, number: Size, row: Size) -> Bool {
  any listing in @segments { listing.number == number and listing.is_live(row) }
}

// Lists the segment that has just been written under `next_number`.
pub fn Manifest.add(edit self, footer: Extent, row_count: Size) {
  claim every number: Size, row: Size {
    @is_live(number, row)
      == if number == old @next_number { row < row_count } else { (old self).is_live(number, row) }
  }

  @segments.push(Listing { number: @next_number, footer, row_count, deleted: BitSet() })
  @next_number += 1
}

// Deletes these rows of the segment at this position. Returns how many weren't deleted already.
pub fn Manifest.delete_rows(edit self, position: Size, rows: [Size]) -> Size {
  require position < @segments.size
  claim @segments.map(listing => listing.number) == (old @segments).map(listing => listing.number)
  claim every number: Size, row: Size {
    @is_live(number, row)
      == ((old self).is_live(number, row)
        and not (number == (old @segments)[position].number and rows.has(row)))
  }

  var deleted = 0
  for row in rows {
    if @segments[position].deleted.add(row) { deleted += 1 }
  }

  deleted
}

pub fn Manifest.drop_dead_segments(edit self) {
  claim every number: Size, row: Size { @is_live(number, row) == (old self).is_live(number, row) }

  @segments.retain(listing => listing.has_live_rows())
}

// Returns the listings that it drops.
pub fn Manifest.drop_segments(edit self, numbers: [Size]) -> List<Listing> {
  claim every number: Size, row: Size {
    @is_live(number, row) == ((old self).is_live(number, row) and not numbers.has(number))
  }

  claim every number: Size, row: Size {
    (any listing in result { listing.number == number and listing.is_live(row) })
      == ((old self).is_live(number, row) and numbers.has(number))
  }

  dropped = @segments.filter(listing => numbers.has(listing.number))
  @segments.retain(listing => not numbers.has(listing.number))
  dropped
}

pub fn Manifest.lists(self, number: Size) -> Bool {
  @segments.any(listing => listing.number == number)
}

pub fn segment_name(number: Size) -> Text { "{number.zero_pad(6)}.segment" }

// Returns none for a name that the store wouldn't have chosen.
fn segment_number(name: Str) -> Size? {
  number = try Size.of(try name.cut('.').0.to_u64())
  if segment_name(number) == name { number } else { none }
}

pub fn segments_on_disk(folder: io.Folder) -> List<Size> {
  folder.list_names().filter_map(name => segment_number(name))
}

pub fn load(folder: io.Folder) -> Manifest {
  // A folder is only called no store once it has been seen to have no segment.
  claim if fails NoStore(_) {
    last io.Folder.list_names(folder, "") returned names
      and every name in names { segment_number(name) is none }
  }

  saved = folder.read(file_name) catch io.Error { reason: :missing, .. } {
    if segments_on_disk(folder).is_empty() { fail NoStore { folder: folder.name } }

    // A reader has no lock, so the store may have been made and filled since the first try.
    folder.read(file_name) catch io.Error { reason: :missing, .. } {
      fail Damaged { path: folder.name, problem: "the manifest is missing" }
    }
  }

  decode(saved)
    else fail Damaged { path: folder.name_of(file_name), problem: "it isn't a valid manifest" }
}

pub fn save(folder: io.Folder, manifest: Manifest) {
  claim if succeeds { io.Folder.save(durable: true) returned _ }

  body = bytes.encode(manifest)
  folder.save(file_name, concat([magic, crc.crc32c(0, body).le_bytes(), body]))
}

fn decode(saved: [u8]) -> Manifest? {
  sealed = try saved.strip_prefix(magic)
  checksum = try sealed.le32(0)
  if checksum != crc.crc32c(0, sealed[4..]) { return none }
  bytes.try_decode<Manifest>(sealed[4..])
}
