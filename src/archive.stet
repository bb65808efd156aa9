// The record as it's kept in a folder.
//
// Each 200 entries fill a page, which is written once, as page-0, page-1 and so on. The file `head`
// has the entries since, and the counts of turns. A save takes effect when it replaces the head, so
// an answer and the turn that it began are kept or lost together.
//
// No file is ever changed in place. So a crash leaves no torn end, and a file that fails its
// checksum is always damage, even if it holds the last thing that was said.
import bytes { Bytes }
import crc
import io
import ./record { max_entries }

const page_size = 200
const head_name = "head"

// `skipped` is how many entries come before its lines. Only the head has `turns`.
data Page { id: Int, skipped: Size, lines: List<Text> = [], turns: Map<Text, Int> = Map() }
Page is Bytes { is_saved = true }

fn Page.total(self) -> Int { @skipped + @lines.size }

// The first page that's still needed, if this is the head.
fn Page.first_kept(self) -> Int { max(@total() - max_entries, 0) / page_size }

fn page_name(number: Int) -> Text { "page-{number}" }

fn page_number(name: Str) -> Int? {
  number = try (try name.strip_prefix("page-")).to_int()
  if number >= 0 and name == page_name(number) { number } else { none }
}

pub type Damaged { file: Text }

pub Damaged is Shown {
  fn text(self) -> LogLine {
    "it's damaged: its file {@file} is missing or has been changed"
  }
}

pub type InUse {}

pub InUse is Shown {
  fn text(self) -> LogLine { "another relay is using it" }
}

// Creates the folder if need be, and keeps other relays out until the result is dropped.
pub fn lock(folder: Path) -> io.Lock {
  io.make_folders(folder)
  io.lock("{folder}/", 0s) catch io.Error { reason: :busy, .. } { fail InUse {} }
}

pub type Archive { folder: Path, head: Page }

// What a folder holds. `skipped` is how many entries come before its lines.
pub data Contents { id: Int, skipped: Size, lines: List<Text>, turns: Map<Text, Int> }

// Reads the record in a folder that's locked, or begins one. All that it returns would survive a
// power cut.
pub fn open(folder: Path) -> (Archive, Contents) {
  head = read_head(folder)
  if head.lines.size >= page_size { fail Damaged { file: head_name } }

  var lines = List<Text>()
  for number in head.first_kept()..head.skipped / page_size {
    file = page_name(number)
    page = read_page(folder, file) else fail Damaged { file }
    fits = page.id == head.id and page.skipped == number * page_size
    if not fits or page.lines.size != page_size { fail Damaged { file } }
    lines.append(page.lines)
  }

  // A relay that was killed may have left a head that isn't durable yet. This also shows that the
  // folder can be written to, before the class depends on it.
  write_page(folder, head_name, head)

  skipped = head.first_kept() * page_size
  contents = Contents { id: head.id, skipped, lines: lines + head.lines, turns: head.turns }
  (Archive { folder, head }, contents)
}

fn read_head(folder: Path) -> Page {
  if read_page(folder, head_name) is some(head) { return head }
  has_pages = io.list_names(folder).any(name => page_number(name) is not none)
  if has_pages { fail Damaged { file: head_name } }
  Page { id: record.new_id(), skipped: 0 }
}

// Adds entries, along with the counts of turns as of the last of them. A name that's left out of
// `turns` keeps its count. After a failure, open the folder again before saving any more.
pub fn Archive.save(edit self, lines: [Text], turns: Map<Text, Int>) {
  for name, count in turns { @head.turns[name] = count }
  @head.lines.extend(lines)
  fills_page = @head.lines.size >= page_size
  while @head.lines.size >= page_size {
    rest = @head.lines.split_off(page_size)
    page = Page { id: @head.id, skipped: @head.skipped, lines: replace(edit @head.lines, rest) }
    write_page(@folder, page_name(page.skipped / page_size), page)
    @head.skipped += page_size
  }

  write_page(@folder, head_name, @head)
  if fills_page { @remove_old_pages() }
}

// This also removes any that a crash left behind or brought back.
fn Archive.remove_old_pages(self) {
  for name in io.list_names(@folder) {
    if page_number(name) is some(number) and number < @head.first_kept() {
      io.remove("{@folder}/{name}", durable: false)
    }
  }
}

// A file is a checksum, and then the page that it covers.
fn write_page(folder: Path, file: Str, page: Page) {
  encoded = bytes.encode(page)
  io.save("{folder}/{file}", concat([crc.crc32(0, encoded).be_bytes(), encoded]))
}

// Returns none if there's no such file.
fn read_page(folder: Path, file: Str) -> Page? {
  saved = io.read("{folder}/{file}") catch io.Error { reason: :missing, .. } { return none }
  is_intact = saved.be32(0) is some(checksum) and checksum == crc.crc32(0, saved[4..])
  if not is_intact { fail Damaged { file } }
  bytes.try_decode<Page>(saved[4..]) else fail Damaged { file }
}
