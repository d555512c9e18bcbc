// The rules for a line of LIST, whether that holds names or requests. A line ends at a line break,
// or at a byte-order mark, which begins the next file where two have been joined.
import unicode

const byte_order_mark = "\u{feff}"

// Endings are searched for in this many bytes at a time. Otherwise, a file with only one kind of
// ending would be searched to its end for the other kind, once for every line.
const window_size = 256

// Returns the size of the first line along with its ending, or none if it has no ending yet. The
// first `searched` bytes are known to have none.
pub fn first_size(bytes: [u8], searched: Size = 0) -> Size? {
  for start in searched..bytes.size by window_size {
    window = bytes[start..].first_items(window_size)
    end = start + window.find_or_end('\n')

    // A mark may have begun just before the window.
    from = max(start - (byte_order_mark.size - 1), 0)
    if bytes[from..end].find_bytes(byte_order_mark) is some(at) {
      return from + at + byte_order_mark.size
    }

    if end < start + window.size { return end + 1 }
  }

  none
}

// Returns a line without its ending and the blanks around it, or none if it's blank or a comment.
pub fn content(line: Str) -> Str? {
  text = unicode.trim(line.trim_suffix(byte_order_mark))
  if text.is_empty() or text.starts_with("#") { none } else { text }
}

pub type LineCounter { breaks: Int }

pub fn LineCounter.new() -> LineCounter { LineCounter { breaks: 0 } }

// Takes each line in turn along with its ending, and returns its number. A byte-order mark doesn't
// count, since an editor shows no new line for it.
pub fn LineCounter.count(edit self, line: [u8]) -> Int {
  number = @breaks + 1
  if line.ends_with("\n") { @breaks += 1 }
  number
}
