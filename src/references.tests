// Lists each reference as "index>target", with a ! after a required one.
fn applied(rules: Str, paths: Str) -> Text {
  var lines = List<Text>()
  for index, references in Description.parse(rules)
      .references(paths.words().map(word => copy word)) {
    for reference in references {
      lines.push("{index}>{reference.target}{if reference.is_required { "!" } else { "" }}")
    }
  }

  lines.join(" ")
}

test "a placeholder keeps each job's files together" {
  expect applied(`{job}/index -> {job}/*.map`, "a/index a/1.map b/index b/2.map c/3.map")
    == "a/index>a/1.map b/index>b/2.map"
}

test "a target that's named outright is required, even if there's no such file" {
  expect applied("index -> *.map, soil.map, border", "index soil.map yield.map")
    == "index>soil.map! index>yield.map index>border!"
}

test "an ambiguous index requires the one target that there is, and neither of two" {
  rule = `{job}-*.xml -> {job}.map`
  expect applied(rule, "a-b-1.xml a-b.map") == "a-b-1.xml>a-b.map!"
  expect applied(rule, "a-b-1.xml a.map a-b.map") == "a-b-1.xml>a.map a-b-1.xml>a-b.map"
}

test "a file doesn't refer to itself" { expect applied("index -> *", "index a") == "index>a" }

test "comments, blank lines and spaces in names are allowed" {
  description = Description.parse("# jobs\r\n\r\n  job list.xml ->  maps/* \r\n")
  expect description.describes("job list.xml") and description.describes("maps/a")
  expect not description.describes("job list.xml.tmp")
  expect description.unmatched_patterns([copy "maps/a"]) == ["job list.xml"]
}

test "a mistake is reported with its line" {
  line = each("index", "index ->", "-> a", "a -> b,", "a -> b -> c", "a, b -> c", `a -> {job}`)
  expect Description.parse("a -> b\n{line}") fails :bad_line(2, _)
  expect Description.parse("# nothing\n") fails :no_rules
}

test "any text is read or refused" (text: Text) {
  _ = Description.parse(text) catch _ { return }
}

table Word | text: Str {
  plain    | "a"
  hidden   | ".b"
}

test "an index requires a target that the rules describe, unless several could serve" (
  words: List<(Word, Bool)>,
) {
  name = words.first_items(4).map(word => word.0.text)
  var maps = List<Text>()
  for at in 0..name.size {
    if words[at].1 { maps.push("{name[..at + 1].join("-")}.map") }
  }

  index = "job{name.join("-")}-1.xml"
  description = Description.parse(`job{job}-*.xml -> {job}.map`)
  required = description.references([copy index] + maps)
    .values()
    .flat_map(targets => targets.filter(reference => reference.is_required))
    .map(reference => copy reference.target)
  expect required.all(target => description.describes(target))
  if name.first() == "a" {
    expect required.size == if maps.size > 1 { 0 } else { 1 }
    if maps.size == 1 { expect required == maps }
  }
}
