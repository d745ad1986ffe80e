// Helpers for any text that people read.
import printf

pub fn file_count(count: Int) -> Text { count.with_noun("file", "files") }

// Anyone may have named a file, so a name mustn't be able to add a line or move the cursor.
pub fn printable(lines: [Text]) -> Text {
  var text = ""
  for line in lines { text.add("{printf.replace_control_chars(line)}\n") }
  text
}
