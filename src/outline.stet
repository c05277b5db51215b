// Reads indented text as a tree of lines, without knowing what they mean.
import unicode

// Something that's wrong in her file, worded for the person who will mend it.
pub data Mistake { line: Int, message: Text }

// A line such as "place Cupboard: at 90 cm, closed by door", with the lines indented under it.
pub data Node {
  line: Int,
  // The first word, in lower case.
  keyword: Text,
  // The words from there to the colon.
  subject: Text,
  // What follows the colon, split at its commas.
  details: List<Text>,
  children: List<Node>,
}

pub fn Node.mistake(self, message: Str) -> Mistake { Mistake { line: @line, message } }

type Line { number: Int, indent: Str, content: Str }

// Returns the text of a file, or fails at its first line that isn't UTF-8.
pub fn decode(file: [u8]) -> Str {
  if file.utf8() is some(text) { return text }
  index = file.split('\n').list().find_where(line => line.utf8() is none)
    else panic("a file is UTF-8 if each of its lines is")
  fail Mistake {
    line: index + 1,
    message: "This line has a character that can't be read. Save the file as UTF-8.",
  }
}

pub fn read(text: Str) -> List<Node> {
  var lines = List<Line>()
  for index, line in text.trim_prefix("\u{feff}").lines() {
    // Editors differ on whether these begin a new line, so either reading would be a guess.
    (visible, _) = unicode.split_suffix_where(line, char => char.is_space())
    if visible.chars.any(char => is_stray_break(char)) {
      fail Mistake {
        line: index + 1,
        message: "This line has an unusual line break in it. Delete that, and press Enter instead.",
      }
    }

    (indent, content) = unicode.split_prefix_where(line, char => char.is_space())
    if content.is_empty() or content.starts_with("#") { continue }
    if has_comment(content) {
      fail Mistake {
        line: index + 1,
        message: "A comment needs a line of its own. Move it, or delete the #.",
      }
    }

    lines.push(Line { number: index + 1, indent, content })
  }

  var at: Size = 0
  read_siblings(lines, edit at, none)
}

// A # that begins a number, as in "Box #2", isn't a comment's.
fn has_comment(content: Str) -> Bool {
  for at, byte in content.bytes {
    if byte == '#' and content.get(at + 1) is not some('0'..='9') { return true }
  }

  false
}

fn is_stray_break(char: Char) -> Bool {
  char is '\r' | '\u{b}' | '\u{c}' | '\u{85}' | '\u{2028}' | '\u{2029}'
}

// Reads the lines from `at` that are indented further than their parent. They have to line up
// exactly, since a guess could put a thing outside the locked cupboard that it's really in.
fn read_siblings(lines: [Line], edit at: Size, parent: Line?) -> List<Node> {
  var nodes = List<Node>()
  first = lines.get(at) else return nodes
  while lines.get(at) is some(line) and is_under(line, parent) {
    if line.indent != first.indent {
      fail Mistake { line: line.number, message: "This isn't lined up with line {first.number}." }
    }

    at += 1
    nodes.push(to_node(line, read_siblings(lines, edit at, line)))
  }

  nodes
}

fn is_under(line: Line, parent: Line?) -> Bool {
  outer = parent else return true
  line.indent.size > outer.indent.size and line.indent.starts_with(outer.indent)
}

fn to_node(line: Line, take children: List<Node>) -> Node {
  (head, tail) = line.content.cut(':')
  (keyword, subject) = unicode.split_prefix_where(head, char => not char.is_space())
  Node {
    line: line.number,
    keyword: unicode.lower(keyword),
    subject: single_spaced(subject),
    details: split_at_commas(tail else ""),
    children,
  }
}

pub fn split_at_commas(text: Str) -> List<Text> {
  text.split(',').map(part => single_spaced(part)).filter(part => not part.is_empty())
}

fn single_spaced(text: Str) -> Text { unicode.words(text).join(" ") }
