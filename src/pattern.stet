// Patterns for paths inside the watched folder, such as `{job}/maps/*.map`.
//
// `*` stands for any part of one name. A placeholder such as `{job}` stands for at least one
// character of a name, and for the same text wherever it's used. As in a shell, neither can begin a
// hidden name, since readers pass over those.
import ./trace { folders_above }

pub type Pattern { pub readonly text: Text, parts: List<Part> }

type Part = literal(Text) | star | placeholder(Text)

// The text that each placeholder stood for in one match.
pub type Bindings = Map<Text, Text>

pub table PatternError | message: Str {
  not_relative         | "a pattern is a path inside the watched folder, with no name that's empty, . or .."
  double_star          | "** isn't supported, so write a * for each level of folders"
  bad_placeholder      | "a placeholder is letters, digits or _ in braces, such as \{job}"
}

const special = ascii_set("*\{}")

pub fn Pattern.parse(text: Str) -> Pattern {
  if text.split('/').any(name => name is "" | "." | "..") { fail PatternError.not_relative }
  if text.contains("**") { fail PatternError.double_star }

  var parts = List<Part>(), rest = text
  while not rest.is_empty() {
    if rest.strip_prefix("*") is some(after) {
      parts.push(:star)
      rest = after
    } else if rest.strip_prefix("\{") is some(opened) {
      (name, some(after)) = opened.cut('}') else fail PatternError.bad_placeholder
      if not is_placeholder_name(name) { fail PatternError.bad_placeholder }
      parts.push(:placeholder(name))
      rest = after
    } else {
      end = rest.find_in(special) else rest.size
      if end == 0 { fail PatternError.bad_placeholder }
      parts.push(:literal(rest[..end]))
      rest = rest[end..]
    }
  }

  Pattern { text, parts }
}

pub fn is_placeholder_name(name: Str) -> Bool {
  not name.is_empty() and name.bytes.all(c => c.is_letter() or c.is_digit() or c == '_')
}

pub fn Pattern.placeholders(self) -> List<Text> {
  var names = List<Text>()
  for part in @parts {
    if part is :placeholder(name) { names.push_unique(name) }
  }

  names
}

// Returns the one path that this pattern names under `bindings`, or none if it has a `*`.
pub fn Pattern.fill(self, bindings: Bindings) -> Text? {
  var path = ""
  for part in @parts {
    match part {
      :literal(text) => path.add(text)
      :placeholder(name) => path.add(bindings.get(name) else panic("every placeholder is bound"))
      :star => return none
    }
  }

  path
}

pub fn Pattern.matches(self, path: Str) -> Bool { not @bindings(path).is_empty() }

// Returns whether it has no `*` or placeholder.
pub fn Pattern.is_exact(self) -> Bool { @parts.all(part => part is :literal(_)) }

// Returns whether it matches `path`, or a folder above it.
pub fn Pattern.covers(self, path: Str) -> Bool { @matches(path) or @covers_folder(path) }

fn Pattern.covers_folder(self, path: Str) -> Bool {
  folders_above(path).any(folder => @matches(folder.trim_suffix("/")))
}

// Returns whether it's sure to cover all that `other` matches in `folder`, which that reaches into.
pub fn Pattern.covers_within(self, folder: Str, other: Pattern) -> Bool {
  if not @placeholders().is_empty() { return @covers_folder(folder) }

  // No literal has a `*` in it, so only a `*` of this pattern can match one in the sample.
  general = other.parts.map(part => if part is :literal(text) { text[..] } else { "*" }).join("")
  sample = folder + general.split('/').list()[folder.count("/")..].join("/")
  @covers(sample)
}

// Returns whether it could match a path at any depth in `folder`, which is as in a trace.
pub fn Pattern.reaches_into(self, folder: Str) -> Bool {
  names = @text.split('/').list()
  depth = folder.count("/")
  if names.size <= depth { return false }
  if depth == 0 { return true }
  start = Pattern.parse(names[..depth].join("/")) catch _ { panic("each name is a pattern too") }
  start.matches(folder.trim_suffix("/"))
}

// Returns every way to match `path`. In `{job}-*`, the job of a-b-1 may be a or a-b.
pub fn Pattern.bindings(self, path: Str) -> List<Bindings> {
  var found = List<Bindings>()
  search(@parts, path, 0, Map(), edit found)
  found
}

// Adds each way in which `parts` match `path` from the byte `at` on.
fn search(parts: [Part], path: Str, at: Int, bound: Bindings, edit found: List<Bindings>) {
  part = parts.first() else {
    if at == path.size { found.push_unique(copy bound) }
    return
  }

  rest = path[at..]
  if part is not :literal(_) and rest.starts_with(".") and (at == 0 or path[at - 1] == '/') {
    return
  }

  match part {
    :literal(text) => if rest.starts_with(text) {
      search(parts[1..], path, at + text.size, bound, edit found)
    }
    :star => for piece in starts_of_name(rest) {
      search(parts[1..], path, at + piece.size, bound, edit found)
    }
    :placeholder(name) => for piece in starts_of_name(rest) {
      if not may_begin(parts[1..], rest[piece.size..]) { continue }
      if piece.is_empty() or (bound.get(name) is some(earlier) and earlier != piece) { continue }
      var extended = copy bound
      extended[name] = piece
      search(parts[1..], path, at + piece.size, extended, edit found)
    }
  }
}

// A name that's read from an index may be very long, so this saves copying each prefix of it.
fn may_begin(parts: [Part], rest: Str) -> Bool {
  part = parts.first() else return rest.is_empty()
  if part is :literal(text) { rest.starts_with(text) } else { true }
}

// Returns each prefix of the first name in `path`, from the empty one to the whole name.
fn starts_of_name(path: Str) -> List<Str> {
  name = path.cut('/').0
  var starts = List<Str>()
  for size in 0..=name.size {
    if name.slice(0, size) is some(start) { starts.push(start) }
  }

  starts
}
