// Splits a script into lines, with plain spaces and no comments.
import ../guests { words_in }
import ./naming

// A script's lines, without a byte order mark, comments or the spaces around them.
spec fn lines_in(text: [u8]) -> List<List<u8>> {
  plain = text
    .replace("\r\n", "\n")
    .replace("\r", "\n")
    .replace("\u{b}", "\n")
    .replace("\u{c}", "\n")
    .replace("\u{85}", "\n")
    .replace("\u{2028}", "\n")
    .replace("\u{2029}", "\n")
    .replace("\t", " ")
    .replace("\u{a0}", " ")
    .replace("\u{202f}", " ")
  (plain.strip_prefix("\u{feff}") else plain).line_list().map(line => before_comment(line).trim())
}

// Once a name has begun, it takes a space before a # to start a comment.
spec fn before_comment(line: [u8]) -> [u8] {
  start = line.cut('#').0
  words = words_in(start)
  has_name = any at in 1..words.size { words[at - 1] == "as" }
  if has_name { line[..line.find_bytes(" #") else line.size] } else { start }
}

// The script's lines, with plain spaces and without their comments. Each of Unicode's line breaks
// ends a line, or else a comment would hide the arrivals that are seen below it.
pub fn lines_of(text: Str) -> List<Text> {
  claim result == lines_in(text)

  plain = text
    .replace("\r\n", "\n")
    .replace("\r", "\n")
    .replace("\u{b}", "\n")
    .replace("\u{c}", "\n")
    .replace("\u{85}", "\n")
    .replace("\u{2028}", "\n")
    .replace("\u{2029}", "\n")
    .replace("\t", " ")
    .replace("\u{a0}", " ")
    .replace("\u{202f}", " ")
  plain.lines().map(line => "{without_comment(line).trim()}")
}

// A # that comes straight after a character of a name is part of it, as in "as C#".
fn without_comment(line: Str) -> Str {
  claim result == before_comment(line)

  (start, some(_)) = line.cut('#') else return line
  is_in_name = naming.cut(start).name is :given(_)
  if is_in_name { line[..line.find_bytes(" #") else line.size] } else { start }
}
