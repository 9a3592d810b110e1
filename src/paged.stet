// Rows in the order of their keys, stored in pages so that a lookup reads just one.
import bytes { Bytes }
import io
import ./extents { Extent }

const page_bytes = 16 * 1024

pub data Row is Bytes { key: Text, value: List<u8> }

pub data Directory { pages: List<Page> = [], row_count: Size = 0 }
pub data Page { first_key: Text, first_row: Size, extent: Extent }

pub type Builder {
  directory: Directory = Directory {},
  open_page: List<Row> = [],
  open_bytes: Size = 0,
}

pub fn Builder.new() -> Builder { Builder {} }

// Whether a row with this key would be out of order.
pub spec fn Builder.has_reached(self, key: Str) -> Bool {
  @open_page.last() is some(previous) and key <= previous.key
}

// A row is never split. One that's larger than a page gets a page to itself.
pub fn Builder.add(edit self, take row: Row, edit out: extents.Writer) {
  require if @open_page.last() is some(previous) { previous.key < row.key }

  row_bytes = row.key.size + row.value.size
  if @open_bytes + row_bytes > page_bytes { @end_page(edit out) }
  @open_page.push(row)
  @open_bytes += row_bytes
}

pub fn Builder.finish(take self, edit out: extents.Writer) -> Directory {
  @end_page(edit out)
  take @directory
}

fn Builder.end_page(edit self, edit out: extents.Writer) {
  first = @open_page.first() else return
  extent = out.add(@open_page)
  @directory.pages.push(Page { first_key: first.key, first_row: @directory.row_count, extent })
  @directory.row_count += @open_page.size
  @open_page.clear()
  @open_bytes = 0
}

// A reader keeps the last page that it read, so lookups in ascending order read each page once.
pub type Reader {
  file: read io.File,
  directory: read Directory,
  first_row: Size = 0,
  rows: List<Row> = [],
}

pub fn Reader.new(file: io.File, directory: Directory) -> Reader { Reader { file, directory } }

pub fn Reader.row(edit self, number: Size) -> edit Row fails extents.Damaged | io.Error {
  if not (@first_row <= number < @first_row + @rows.size) {
    @turn_to(@directory.pages.partition_point(page => page.first_row <= number) - 1)
  }

  @rows[number - @first_row]
}

// Returns how many rows have a smaller key.
pub fn Reader.rows_before(edit self, key: Str) -> Size {
  pages_begun = @directory.pages.partition_point(page => page.first_key <= key)
  if pages_begun == 0 { return 0 }
  @turn_to(pages_begun - 1)
  @first_row + @rows.partition_point(row => row.key < key)
}

// Returns the number of the row with this key.
pub fn Reader.find(edit self, key: Str) -> Size? {
  number = @rows_before(key)
  if @rows.get(number - @first_row) is some(row) and row.key == key { number } else { none }
}

fn Reader.turn_to(edit self, page_number: Size) {
  page = @directory.pages[page_number]
  if page.first_row == @first_row and not @rows.is_empty() { return }
  @rows = extents.load<List<Row>>(@file, page.extent)
  @first_row = page.first_row
}
