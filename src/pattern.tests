import glob

fn is_match(text: Str, path: Str) -> Bool { Pattern.parse(text).matches(path) }

fn jobs(text: Str, path: Str) -> List<Text> {
  Pattern.parse(text).bindings(path).filter_map(bound => copy bound.get("job"))
}

test "a star stays inside one name" {
  expect is_match("maps/*.map", "maps/north.map")
  expect is_match("maps/*.map", "maps/Süd.map")
  expect not is_match("maps/*.map", "maps/old/north.map")
  expect not is_match("maps/*.map", "maps/north.map.tmp")
}

test "a hidden name only matches a written dot" {
  expect not is_match(each("*", `{job}`, "*.map"), ".north.map")
  expect not is_match(`{job}/index`, ".staging/index")
  expect is_match(".*", ".north.map")
}

test "a placeholder stands for the same text each time, and never for nothing" {
  expect jobs(`{job}/{job}.xml`, "a/a.xml") == ["a"]
  expect jobs(`{job}/{job}.xml`, "a/b.xml").is_empty()
  expect jobs(`job{job}`, "job").is_empty()
}

test "every reading of an ambiguous name is found" {
  expect jobs(`{job}-*.map`, "a-b-1.map") == ["a", "a-b"]
}

test "a pattern with no star names one path" {
  bound = Map.of_pairs([(copy "job", copy "a")])
  expect Pattern.parse(`{job}/soil.map`).fill(bound) == "a/soil.map"
  expect Pattern.parse(`{job}/*.map`).fill(bound) is none
}

test "malformed patterns are refused" {
  expect Pattern.parse(each("", "/a", "a/", "a//b", "./a", "a/../b")) fails :not_relative
  expect Pattern.parse("maps/**") fails :double_star
  expect Pattern.parse(each(`{job`, `job}`, `{}`, `{a b}`)) fails :bad_placeholder
}

table Piece | text: Str {
  a         | "a"
  accent    | "é"
  dot       | "."
  slash     | "/"
  star      | "*"
}

test "stars match as a shell's do" (pattern_pieces: List<Piece>, path_pieces: List<Piece>) {
  text = pattern_pieces.first_items(6).map(piece => piece.text).join("")
  path = path_pieces.first_items(8).map(piece => piece.text).join("")
  pattern = Pattern.parse(text) catch _ { return }
  expect pattern.matches(path)
    == glob.fnmatch(text, path, glob.Options { is_path: true, literal_leading_dot: true })
}

test "a pattern reaches into just the folders that its matches could be in" {
  pattern = Pattern.parse(`{job}/maps-{job}/*.map`)
  expect pattern.reaches_into(each("", "a/", "a/maps-a/"))
  expect not pattern.reaches_into(each(".a/", "a/maps-b/", "a/maps-a/x.map/"))
}

table Token   | text: Str {
  a           | "a"
  dot         | "."
  star        | "*"
  placeholder | `{x}`
}

// Returns the pattern for these names in the folder f/, or none if that isn't one.
fn in_folder(names: [List<Token>]) -> Pattern? {
  texts = names.first_items(2).map(name => name.first_items(3).map(token => token.text).join(""))
  Pattern.parse("f/{texts.join("/")}") catch _ { none }
}

test "a pattern that's said to cover another's matches in a folder covers each of them" (
  covering: List<List<Token>>,
  covered: List<List<Token>>,
) {
  wide = in_folder(covering) else return
  narrow = in_folder(covered) else return
  if not wide.covers_within("f/", narrow) { return }
  names = ["a", "b", "aa", "ab", "ba", "a.", ".a", ".b", "a.a", "a.b", "b.a", "aba"]
  paths = names.flat_map(name => ["f/{name}"] + names.map(inner => "f/{name}/{inner}"))
  expect paths.all(path => wide.covers(path) or not narrow.matches(path))
}
