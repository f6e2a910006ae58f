// The text by which an index names a file, such as `<map *src="{map}"`.
//
// `*` stands for the shortest run that fits, within one tag. The one placeholder stands for a part
// of a file's name.
import system
import ./pattern { is_placeholder_name }

pub type Template { pub readonly placeholder: Text, parts: List<Part> }

type Part = literal(Text) | star | placeholder

const ends_star = ascii_set("<>")
const ends_placeholder = ascii_set("/\"<>\r\n")

// Returns none unless `text` has exactly one placeholder. Any other brace stands for itself.
pub fn Template.parse(text: Str) -> Template? {
  var parts = List<Part>(), names = List<Text>(), rest = text
  while rest.bytes.decode_char(0) is some((_, size)) {
    if leading_placeholder(rest) is some(name) {
      parts.push(:placeholder)
      names.push(name)
      rest = rest[name.size + 2..]
      continue
    }

    if rest.starts_with("*") {
      parts.push(:star)
    } else if edit parts.last() is some(:literal(literal)) {
      literal.add(rest[..size])
    } else {
      parts.push(:literal(rest[..size]))
    }

    rest = rest[size..]
  }

  if names.size == 1 { Template { placeholder: names[0], parts } } else { none }
}

fn leading_placeholder(text: Str) -> Str? {
  (name, some(_)) = (try text.strip_prefix("\{")).cut('}') else return none
  if is_placeholder_name(name) { name } else { none }
}

// Returns what the placeholder stands for in each match, from left to right.
pub fn Template.find_all(self, contents: [u8]) -> List<Text> {
  // Bytes that aren't UTF-8 are spelled as they are in a file's name.
  text = system.decode_file_name(contents)
  var search = Search { parts: @parts, text, hopeless_before: List.filled(@parts.size, 0) }
  var values = List<Text>(), at = 0
  while at < text.size {
    if search.end_of_match(0, at) is some(end) {
      values.push(search.value)
      at = end
    } else {
      at = next_char(text, at)
    }
  }

  values
}

type Search {
  parts: [Part],
  text: Str,
  // If a `*` or a placeholder doesn't fit from one byte, it doesn't from a later one in that run.
  // Each part is tried at ever later bytes, so remembering that keeps the search linear.
  hopeless_before: List<Int>,
  value: Text = "",
}

// Matches the parts from number `first` on, from the byte `at`.
fn Search.end_of_match(edit self, first: Size, at: Int) -> Int? {
  part = @parts.get(first) else return at
  if part is :literal(literal) {
    if not @text.bytes[at..].starts_with(literal) { return none }
    return @end_of_match(first + 1, at + literal.size)
  }

  if at < @hopeless_before[first] { return none }
  is_star = part is :star
  stops = if is_star { ends_star } else { ends_placeholder }
  var end = at
  loop {
    is_longest = end == @text.size or stops.has(@text[end])
    may_end_here = is_star or (end > at and (is_longest or first + 1 < @parts.size))
    if may_end_here and @end_of_match(first + 1, end) is some(match_end) {
      if not is_star { @value = @text[at..end] }
      return match_end
    }

    if is_longest { break }
    end = next_char(@text, end)
  }

  @hopeless_before[first] = end + 1
  none
}

fn next_char(text: Str, at: Int) -> Int {
  (_, size) = text.bytes.decode_char(at) else panic("a character begins there")
  at + size
}
