// A segment: a file of blocks with their index, which never changes once it's written.
//
// The blocks are in the order of their profiles' ids, and a block's position is its row.
import bytes { Bytes }
import io
import ./boundaries { Boundaries }
import ./entries { block_of }
import ./extents { Extent }
import ./indexer { Indexer }
import ./manifest { segment_name }
import ./paged { Directory, Row }
import ./profile { Profile }
import ./term_list { TermList }
import ./terms { TermRange, just_after }

data Footer is Bytes {
  ids: Directory,     // the ids alone, so that an update can find its rows without reading blocks
  blocks: Directory,  // from an id to its block
  terms: Directory,   // from a term to its list
  boundaries: Extent,
}

pub type Writer {
  pub readonly number: Size,
  out: extents.Writer,
  ids: paged.Builder,
  blocks: paged.Builder,
  index: Indexer,
  pub readonly row_count: Size = 0,
  pub readonly profiles: ProofOnly<List<Profile>> = proof_only([]),
}
  claim @row_count == @profiles.size
  claim every profile in @profiles { @ids.has_reached(profile.id) }
  claim every j in 0..@profiles.size {
    every i in 0..j { @profiles[i].id != @profiles[j].id }
  }

// The file gets the manifest's permissions, so a change doesn't alter who may read the profiles.
pub fn Writer.create(folder: io.Folder, number: Size) -> Writer {
  Writer {
    number,
    out: extents.Writer(folder.create_new(segment_name(number), replacing: manifest.file_name)),
    ids: paged.Builder(),
    blocks: paged.Builder(),
    index: Indexer(),
  }
}

// This is the only way into a segment, so a profile can't be written without its entries. The ids
// have to come in ascending order.
pub fn Writer.add(edit self, take profile: Profile) {
  claim @number == old @number
  claim if succeeds { @profiles == old @profiles + [profile] }
  claim @index.entries == old @index.entries + block_of(profile)

  spec added = profile
  @index.add(profile)

  // allow(slow-guard): comparing ids is cheap, and stops two versions from sharing a segment.
  @ids.add(Row { key: profile.id, value: [] }, edit @out)

  // allow(slow-guard): this is the same comparison.
  @blocks.add(Row { key: profile.id, value: profile.into_block() }, edit @out)

  @row_count += 1
  @profiles = proof_only(@profiles + [added])
}

// Returns where the footer is, which `Segment.open` needs.
pub fn Writer.finish(take self) -> Extent {
  claim if succeeds { io.File.sync returned _ }

  boundaries = @out.add(@index.blocks)
  var terms = paged.Builder()

  // allow(slow-guard): it only compares two terms.
  for (term, list) in @index.into_term_lists() { terms.add(term_row(term, list), edit @out) }

  footer = Footer {
    ids: @ids.finish(edit @out),
    blocks: @blocks.finish(edit @out),
    terms: terms.finish(edit @out),
    boundaries,
  }

  extent = @out.add(footer)
  (take @out).finish()
  extent
}

fn term_row(term: Str, list: TermList) -> Row { Row { key: term, value: bytes.encode(list) } }

pub type Segment { pub readonly number: Size, file: io.File, footer: Footer, written_size: Int }

pub fn Segment.open(folder: io.Folder, number: Size, footer: Extent) -> Segment {
  file = folder.open(segment_name(number))
  Segment {
    number,
    footer: extents.load<Footer>(file, footer),
    file,
    written_size: footer.at + footer.size,
  }
}

fn Segment.ids(self) -> paged.Reader { paged.Reader(@file, @footer.ids) }

// Returns the rows that have one of these ids. It's quickest if they're sorted.
pub fn Segment.rows_with(self, ids: [Text]) -> List<Size> {
  var stored = @ids()
  ids.filter_map(id => stored.find(id))
}

// Returns how many rows have this id or an earlier one.
pub fn Segment.rows_through(self, id: Str) -> Size {
  var stored = @ids()
  stored.rows_before(just_after(id))
}

pub fn Segment.boundaries(self) -> Boundaries {
  extents.load<Boundaries>(@file, @footer.boundaries)
}

// Returns the segment's terms that are in the range, in order, with their lists.
pub fn Segment.terms_in(self, range: TermRange) -> List<(Text, TermList)> {
  var terms = paged.Reader(@file, @footer.terms), found = List<(Text, TermList)>()
  first = terms.rows_before(range.first)
  for number in first..terms.rows_before(range.end) {
    row = terms.row(number)
    list = bytes.try_decode<TermList>(row.value)
      else fail extents.damaged(@file, "a term list can't be decoded")
    found.push((row.key, list))
  }

  found
}

// An index that's intact but `outdated` comes from a build that had other rules for matching text.
pub type IndexState = current | outdated

// Reads every byte, and compares the stored index with one that's built again from the blocks.
pub fn Segment.verify(self) -> IndexState {
  if @file.size() > @written_size { fail extents.damaged(@file, "it has bytes after its end") }

  var ids = @ids(), blocks = @blocks(), rebuilt = Indexer()
  for row in 0..@footer.blocks.row_count {
    profile = blocks.profile_at(row)
    if ids.find(profile.id) != row { fail @mismatch("ids") }
    rebuilt.add(profile)
  }

  if @boundaries() != rebuilt.blocks { fail @mismatch("boundaries") }

  expected = rebuilt.into_term_lists()
  var terms = paged.Reader(@file, @footer.terms)
  var state: IndexState = if expected.size == @footer.terms.row_count {
    :current
  } else {
    :outdated
  }

  // This reads on after a difference, so that damage in a later page isn't taken for an old index.
  for number in 0..@footer.terms.row_count {
    row = terms.row(number)
    is_same = expected.get(number) is some((term, list)) and row == term_row(term, list)
    if not is_same { state = :outdated }
  }

  state
}

fn Segment.mismatch(self, what: Str) -> extents.Damaged {
  extents.damaged(@file, "its {what} don't match its blocks")
}

pub type BlockReader { pub readonly number: Size, file: read io.File, rows: paged.Reader }

pub fn Segment.blocks(self) -> BlockReader {
  BlockReader { number: @number, file: @file, rows: paged.Reader(@file, @footer.blocks) }
}

pub fn BlockReader.profile_at(edit self, row: Size) -> Profile {
  Profile.from_block(@rows.row(row).value)
    else fail extents.damaged(@file, "a block can't be decoded")
}
