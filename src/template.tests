fn found(text: Str, contents: [u8]) -> List<Text> {
  (Template.parse(text) else panic("it has one placeholder")).find_all(contents)
}

const map_tag = `<map *src="{map}"`

test "a text has exactly one placeholder" {
  expect Template.parse(each("", "src=*", `{a} {b}`, `{a}{a}`, `{a`, `{}`, `{a b}`)) is none
  expect Template.parse(`{"src": "{map_1}"}`)?.placeholder == "map_1"
  expect found(`{"src": "{map}"}`, `[{"src": "a"}, {"src": "b"}]`) == ["a", "b"]
}

test "a star crosses lines, but stays within its tag" {
  index = "<map id=\"1\"/><logo src=\"firm\"/><map id=\"2\"\n  src=\"b\" alt-src=\"c\"/>"
  expect found(map_tag, index) == ["b"]
}

test "a placeholder is a part of one name" {
  expect found(map_tag, "<map src=\"{each("", "a/b", "a<b", "a>b", "a\rb", "a\nb")}\"").is_empty()
  expect found(map_tag, `<map src="low field &amp; é"/>`) == ["low field &amp; é"]
}

test "it's as short as fits, unless it ends the text" {
  expect found(`={map}.`, "=a.b. =c.") == ["a", "c"]
  expect found(`={map}`, "=a.b. =c.\r\n=d") == ["a.b. =c.", "d"]
  expect found(`={map}*`, "=éa") == ["é"]
}

test "matches don't overlap" { expect found(`,{map},`, ",a,b,c,") == ["a", "c"] }

test "bytes that aren't UTF-8 don't matter, and in a name they're spelled as a listing does" {
  odd: List<u8> = [0xff, 0, 0xc3]
  expect found(map_tag, concat([odd, "<map ", odd, `src="a"`, odd])) == ["a"]
  expect found(map_tag, concat([`<map src="`, odd, `"`])) == [system.decode_file_name(odd)]
}

test "a long run that almost matches is searched once" {
  expect found(`*a*a{map}a*b`, "a".repeat(100_000)).is_empty()
}

table Letter | text: Str {
  a          | "a"
  b          | "b"
  accented   | "é"
  slash      | "/"
  quote      | "\""
  open       | "<"
  close      | ">"
  cr         | "\r"
  lf         | "\n"
  star       | "*"
}

// Tries every length in the order that the rule prefers, and returns the match's size and value.
// In `pieces`, "?" is the placeholder.
fn plain_match(pieces: [Str], letters: [Str]) -> (Int, Text)? {
  piece = pieces.first() else return (0, "")
  var sizes = List.filled_by(letters.size + 1, size => size)
  if piece == "?" and pieces.size == 1 { sizes.reverse() }
  for size in sizes {
    run = letters[..size]
    fits = match piece {
      "*" => not run.any(letter => letter is "<" | ">")
      "?" => size > 0 and not run.any(letter => letter is "/" | "\"" | "<" | ">" | "\r" | "\n")
      else => size == 1 and run[0] == piece
    }

    if fits and plain_match(pieces[1..], letters[size..]) is some((rest, value)) {
      return (size + rest, if piece == "?" { run.join("") } else { value })
    }
  }

  none
}

test "it finds what trying every length does" (
  before: List<Letter>,
  after: List<Letter>,
  contents: List<Letter?>,
) {
  pieces = before.first_items(each(0..4)).map(letter => letter.text)
    + ["?"]
    + after.first_items(each(0..4)).map(letter => letter.text)

  // Half of the contents are the text's own pieces, so that it often matches.
  letters = List.filled_by(contents.size, at => contents[at]?.text else pieces[at % pieces.size])
  var expected = List<Text>(), at = 0
  while at < letters.size {
    if plain_match(pieces, letters[at..]) is some((size, value)) {
      expected.push(value)
      at += size
    } else {
      at += 1
    }
  }

  expect found(pieces.join("").replace("?", `{map}`), letters.join("")) == expected
}
