// Lists each reference as "index>target", with a | before each stand-in and a ! if it's required.
fn applied(rules: Str, paths: Str) -> Text {
  var lines = List<Text>()
  for index, references in Description.parse(rules)
      .references(paths.words().map(word => copy word)) {
    for reference in references {
      lines.push(
        "{index}>{reference.choices().join("|")}{if reference.is_required { "!" } else { "" }}"
      )
    }
  }

  lines.join(" ")
}

test "a placeholder keeps each job's files together" {
  expect applied(`{job}/index -> {job}/*.map`, "a/index a/1.map b/index b/2.map c/3.map")
    == "a/index>a/1.map b/index>b/2.map"
}

test "a target that's named outright is required, even if there's no such file" {
  expect applied("index -> *.map, soil.map, border", "index soil.map yield.map")
    == "index>soil.map! index>yield.map index>border!"
}

table Target | text: Str   | names: Str? = none {
  edge       | "edge.map"  | "edge.map"
  own        | `{job}.map` | "a.map"
  any_map    | "*.map"
  any_edge   | "edge.*"
}

test "just the targets that are named outright are required, whatever else matches them" (
  first: Target,
  others: List<Target>,
) {
  targets = [first] + others.first_items(5)
  separator = each(", ", "\n\{job}.xml -> ")
  rules = "\{job}.xml -> {targets.map(target => target.text).join(separator)}"
  references = applied(rules, each("a.xml", "a.xml edge.map", "a.xml edge.map a.map b.map"))
  for map in ["edge.map", "a.map", "b.map"] {
    expect references.contains("a.xml>{map}!") == targets.any(target => target.names == map)
  }
}

test "an ambiguous index requires the one target that there is, and either of two" {
  rule = `{job}-*.xml -> {job}.map`
  expect applied(rule, "a-b-1.xml a-b.map") == "a-b-1.xml>a-b.map!"
  expect applied(rule, "a-b-1.xml a.map a-b.map")
    == "a-b-1.xml>a.map a-b-1.xml>a-b.map a-b-1.xml>a.map|a-b.map!"
}

test "a file doesn't refer to itself" { expect applied("index -> *", "index a") == "index>a" }

test "comments, blank lines and spaces in names are allowed" {
  description = Description.parse("# jobs\r\n\r\n  job list.xml ->  maps/* \r\n")
  expect description.describes("job list.xml") and description.describes("maps/a")
  expect not description.describes("job list.xml.tmp")
  expect description.unmatched_patterns([copy "maps/a"]) == ["job list.xml"]
}

test "a mistake is reported with its line" {
  line = each("index", "index ->", "-> a", "a -> b,", "a -> b -> c", "a, b -> c", `a -> {job}`)
  expect Description.parse("a -> b\n{line}") fails :bad_line(2, _)
  expect Description.parse("# nothing\n") fails :no_rules
}

test "an ignore line covers what it matches and all that's below, wherever it stands" {
  description = Description.parse("ignore\t*/*.tmp ,next\n*/index -> */*, */.*\nignore old jobs")
  expect not description.describes(each("a/b.tmp", "next/a", "next/.a", "old jobs/a"))
  expect description.describes(each("a/b.tmp.map", "a/.b.tmp", "next2/a", "a/next", "old/a"))
  expect description.is_index("a/index") and not description.is_index("next/index")
}

test "an ignored name refers to nothing, and is never required" {
  rules = "\{job}.xml -> \{job}.map, *.shp\nignore a.map, b.xml, b.shp"
  expect applied(rules, "a.xml a.shp b.xml b.map b.shp {each("", "a.map")}") == "a.xml>a.shp"
  expect applied(rules.replace(".xml ->", "-*.xml ->"), "a-b-1.xml") == "a-b-1.xml>a-b.map!"
}

test "a line with an arrow is a rule, even if it begins with ignore" {
  expect Description.parse("ignore list -> a").is_index("ignore list")
}

test "an ignore line is refused if it has no pattern, a bad one, or one that covers an exact path" {
  line = each(
    "ignore",
    "ignore ,",
    "ignore x,",
    "ignore next/",
    "ignore **",
    "ignored x",
    "ignore x, index",
    "ignore maps",
    "ignore */*.map",
    `ignore {name}`,
  )
  expect Description.parse("index -> maps/a.map\n{line}") fails :bad_line(2, _)
  expect Description.parse("{line}\nindex -> maps/a.map") fails :bad_line(1, _)
  expect Description.parse("ignore next\nignore *.tmp") fails :no_rules
  expect not Description.parse("index -> maps/*\nignore maps/*").describes("maps/a")
}

test "readers use nothing in a folder whose described names are all ignored" {
  rules = "\{job}/index -> \{job}/maps/\{job}-*.map"
  all = each("next", `{job}t`, "next/*", "next/index, */maps/*.map")
  expect not Description.parse("{rules}\nignore {all}").reaches_into("next/")
  part = each("nex", "next/index", "next/maps", "next/index, */maps/*job*")
  expect Description.parse("{rules}\nignore {part}").reaches_into("next/")
}

test "any text is read or refused" (text: Text) {
  _ = Description.parse(text) catch _ { return }
}

table Word | text: Str {
  plain    | "a"
  hidden   | ".b"
}

test "an index requires a target that the rules describe, or any of several that could serve" (
  words: List<(Word, Bool)>,
) {
  name = words.first_items(4).map(word => word.0.text)
  var maps = List<Text>()
  for at in 0..name.size {
    if words[at].1 { maps.push("{name[..at + 1].join("-")}.map") }
  }

  index = "job{name.join("-")}-1.xml"
  description = Description.parse(`job{job}-*.xml -> {job}.map`)
  required = description.references([copy index] + maps)
    .values()
    .flat_map(targets => targets.filter(reference => reference.is_required))
    .flat_map(reference => reference.choices())
  expect required.all(target => description.describes(target))
  if name.first() == "a" {
    expect required.size == max(maps.size, 1)
    if not maps.is_empty() { expect required == maps }
  }
}

// Lists what the index lists, with a | before each stand-in and a ! after what's required.
fn listed(rules: Str, index: Str, contents: Str, known: Str = "") -> Text {
  Description.parse(rules)
    .listed_by(index, contents, Set.of(known.words().map(word => copy word)))
    .map(
      reference => reference.choices().join("|") + (if reference.is_required { "!" } else { "" })
    )
    .join(" ")
}

test "each match fills in all of its line's targets" {
  rules = `{job}/index -> {job}/{log}.xml, {job}/{log}.bin listed as log={log};`
    + "\n"
    + `{job}/index -> {grid}.bin listed as grid={grid};`
  expect listed(rules, "a/index", "log=1; grid=2; log=3; log=1;")
    == "a/1.xml! a/3.xml! a/1.bin! a/3.bin! 2.bin!"
  expect listed(rules, "index", "log=1; grid=2;") == ""
}

test "the text is the rest of the line, with its commas and arrows" {
  expect listed(
    `index -> {map}.map listed as  a, b -> {map} listed as `,
    "index",
    "a, b -> c listed as",
  ) == "c.map!"
}

test "a hidden name, an ignored one and the index itself aren't listed" {
  rules = "index -> \{file} listed as \{file}\nignore *.log"
  expect listed(rules, "index", ".hidden\n..\na.log\nindex\na.map\n") == "a.map!"
}

test "an index whose name can be read in several ways lists one reading's file" {
  rule = `{job}-*.xml -> {job}/{map} listed as {map}`
  expect listed(rule, "a-b-1.xml", "m") == "a/m!"
  expect listed(rule, "a-b-1.xml", "m", known: "a-b/m") == "a-b/m!"
  expect listed(rule, "a-b-1.xml", "m", known: "a/m a-b/m") == "a/m a-b/m a/m|a-b/m!"
}

test "a very long name is listed too" {
  name = "a".repeat(200_000)
  expect listed(`index -> {map}.map listed as {map}`, "index", name) == "{name}.map!"
}

test "a rule with listed as is refused unless its one placeholder is in just the targets" {
  line = each(
    `index -> a.map listed as`,
    `index -> {map}.map listed as`,
    `index -> a.map listed as src=*`,
    `index -> {map}.map listed as {map} {map}`,
    `{job}/index -> {job}/{map}.map listed as {job} {map}`,
    `{map}.xml -> {map}.map listed as {map}`,
    `index -> maps/{map}.map, boundary.shp listed as src="{map}"`,
    `index -> {map}.* listed as {map}`,
    `index -> {job}/{map}.map listed as {map}`,
    `index -> listed as {map}`,
    `index -> a -> {map} listed as {map}`,
    `index listed as {map}`,
  )
  expect Description.parse("a -> b\n{line}") fails :bad_line(2, _)
}

test "only the index of a rule with listed as is read, and it lists nothing by its name alone" {
  rules = "\{job}.xml -> \{map}.map listed as \{map}\nlisted as -> unlisted as, a listed aside\nignore b.*"
  description = Description.parse(rules)
  expect description.reads("a.xml") and not description.reads(each("b.xml", "a.map", "listed as"))
  expect description.describes(each("a.map", "listed as", "unlisted as", "a listed aside"))
  expect applied(rules, "a.xml a.map") == ""
}

table Line | text: Str {
  rule     | "index -> maps/*.map, bounds/*.shp"
  exact    | "index#1 ->#2.map,#3.map"
  listing  | `index -> {map}.map listed as src="{map}"`
  marked   | `index -> {map}#3.map listed as  #use {map};#`
  ignoring | "ignore *#old, next"
}

table Space | text: Str {
  one       | " "
  two       | "  "
  tab       | "\t"
  no_break  | "\u{a0}"
}

table Remark | text: Str {
  words      | " one per field"
  mark       | "#"
  comma      | ", "
  arrow      | " -> "
  keyword    | " listed as "
  name       | `{map}`
  bad_name   | "/**"
}

test "a comment is refused after any line, whatever it says, and changes nothing on its own line" (
  line: Line,
  space: Space,
  remarks: List<Remark>,
) {
  rules = "a -> b\n{line.text}"
  comment = "#" + remarks.first_items(5).map(remark => remark.text).join("")
  expect Description.parse("{rules}\n \t{comment}") == Description.parse(rules)

  _ = Description.parse(rules + space.text + comment) catch e {
    expect e is :bad_line(2, problem) and problem.starts_with("a comment needs its own line")
    return
  }

  panic("the comment was taken for part of the line")
}
