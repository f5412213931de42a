// Reads a program's file, and cuts it into lines. Only this module knows how editors differ in
// saving one: in their line ends, and in whether they begin with a byte-order mark.
import io

// Without a limit, an endless file would use up memory. This is a kilobyte for every line number.
const max_plain_size = 64 << 20

// Some editors begin a file with these bytes, which are EF BB BF.
const byte_order_mark = "\u{feff}"

pub fn read(path: Path) -> List<u8> {
  // At worst, a file has a mark, and the rest is all line ends of two bytes.
  source = io.read(path, byte_order_mark.size + 2 * max_plain_size)
  if source.size > max_plain_size and plain_size(source) > max_plain_size {
    fail io.error(path, :too_large)
  }

  source
}

// A file's size with no mark and one byte for each line end, which is the same however it's saved.
fn plain_size(source: [u8]) -> Size { without_mark(source).replace("\r\n", "\n").size }

fn without_mark(source: [u8]) -> [u8] { source.strip_prefix(byte_order_mark) else source }

// A file's lines that aren't blank. Each ends at LF, CR LF or CR. `place` is that of the latest.
pub type Lines { pub readonly rest: [u8], pub readonly place: Size = 0 }
  claim @place + @rest.size <= 1 << 56

const blanks = ascii_set(" \t")
const line_ends = ascii_set("\r\n")

pub fn Lines.new(source: [u8]) -> Lines { Lines { rest: without_mark(source) } }

pub fn Lines.next(edit self) -> [u8]? {
  claim result is none or @rest.size < old @rest.size

  // Neither a REM nor text in quotes can reach past a line end, and hide what follows it.
  claim if result is some(line) {
    every byte in line { byte != '\r' and byte != '\n' }
  }

  while not @rest.is_empty() {
    (text, after) = @rest.cut_in(line_ends)
    @rest = @rest[text.size..].strip_prefix("\r\n") else after else []
    @place += 1
    if text.skip(0, blanks) < text.size { return text }
  }

  none
}
