// The developer's description of which files refer to which.
//
// Each line is `INDEX -> TARGET, TARGET`. An *index* is any file that refers to others, and a
// *target* is a file that it refers to. A file can be both. A line `ignore PATTERN, PATTERN` gives
// names that readers pass over, which then count as names that no rule matches. A rule that
// ends with `listed as TEXT` says how its index names the targets, and that index is then read.
import ./pattern { Bindings, Pattern }
import ./template { Template }

pub type Description { rules: List<Rule>, ignored: List<Pattern> }

type Rule { index: Pattern, target: Pattern, listed_as: Template? }

// A rule with no `*` on its right names the target outright, so the index can't do without it. With
// a `*`, the index may list any of the files that match.
pub data Reference {
  target: Text,
  is_required: Bool,
  // The targets of the other ways to read the index's name. Any one will do in place of this one.
  stand_ins: List<Text> = [],
  // If it's from the list of one version of the index, that version's position in its history.
  version: Size? = none,
}

pub fn Reference.holds_for(self, version: Int) -> Bool { @version is none or @version == version }

pub fn Reference.choices(self) -> List<Text> { [copy @target] + @stand_ins }

// What each index refers to.
pub type References = Map<Text, List<Reference>>

pub spec fn refers_to(references: References, path: Str) -> Bool {
  any _, targets in references {
    any reference in targets { reference.target == path }
  }
}

pub fn all_targets(references: References) -> Set<Text> {
  claim every _, targets in references {
    every reference in targets { result.has(reference.target) }
  }

  var paths = Set<Text>()
  for _, targets in references {
    paths.extend(targets.map(reference => copy reference.target))
  }

  paths
}

pub fn merged(take references: References, more: References) -> References {
  for index, targets in more { references.get_or_insert(index, []).extend(targets) }
  references
}

pub type DescriptionError = bad_line(number: Int, problem: Text) | no_rules

pub fn Description.parse(text: Str) -> Description {
  var rules = List<Rule>(), ignored = List<(Int, Pattern)>()
  for at, whole_line in text.lines() {
    line = whole_line.trim()
    if line.is_empty() or line.starts_with("#") { continue }
    refuse_comment(line, at + 1)
    if line.words().first() == "ignore" and not line.contains("->") {
      for pattern in parse_ignore_line(line, at + 1) { ignored.push((at + 1, pattern)) }
    } else {
      rules.append(parse_rule_line(line, at + 1))
    }
  }

  if rules.is_empty() { fail DescriptionError.no_rules }
  for (number, pattern) in ignored { refuse_contradiction(rules, pattern, number) }
  Description { rules, ignored: ignored.map(((_, pattern)) => copy pattern) }
}

// A name may hold a `#`, so one after white space could be either that or a comment.
fn refuse_comment(line: Str, number: Int) {
  (patterns, text) = cut_listed_as(line)
  if has_space_before_hash(patterns) or has_space_before_hash(text else "") {
    fail DescriptionError.bad_line(
      number,
      "a comment needs its own line, and a name with white space before a # needs a * in place of that space",
    )
  }
}

fn has_space_before_hash(text: Str) -> Bool {
  var follows_space = false
  for char in text.chars {
    if follows_space and char == '#' { return true }
    follows_space = char.is_space()
  }

  false
}

fn parse_ignore_line(line: Str, number: Int) -> List<Pattern> {
  patterns = line.trim_prefix("ignore")
  if patterns.is_empty() {
    fail DescriptionError.bad_line(number, "expected ignore PATTERN, PATTERN")
  }

  patterns.split(',').map(text => parse_pattern(text, number))
}

// Readers can't both use a name and pass over it.
fn refuse_contradiction(rules: [Rule], ignored: Pattern, number: Int) {
  for rule in rules {
    for named in [rule.index, rule.target] {
      if named.is_exact() and ignored.covers(named.text) {
        fail DescriptionError.bad_line(
          number,
          "{ignored.text} covers {named.text}, which a rule names outright",
        )
      }
    }
  }
}

fn parse_rule_line(line: Str, number: Int) -> List<Rule> {
  (rule, template) = cut_listed_as(line)
  listed_as = template.map(text => parse_template(text, number))
  [left, right] = rule.split_text("->").list()
    else fail DescriptionError.bad_line(number, "expected INDEX -> TARGET, TARGET")

  if left.has(',') {
    fail DescriptionError.bad_line(number, "give each index a line of its own")
  }

  index = parse_pattern(left, number)
  var rules = List<Rule>()
  for text in right.split(',') {
    rules.push(Rule { index, target: parse_pattern(text, number), listed_as })
    if rules[rules.size - 1].problem() is some(problem) {
      fail DescriptionError.bad_line(number, problem)
    }
  }

  rules
}

const keyword = "listed as"

// Returns the line up to `listed as`, and the text after that.
fn cut_listed_as(line: Str) -> (Str, Str?) {
  arrow = line.find_bytes("->") else return (line, none)
  for at in arrow + 2..line.size {
    after = line.bytes[at..].strip_prefix(keyword) else continue
    if not line[at - 1].is_space() or not (after.is_empty() or after[0].is_space()) { continue }
    return (line[..at], line[at + keyword.size..].trim())
  }

  (line, none)
}

fn parse_template(text: Str, line_number: Int) -> Template {
  Template.parse(text) else fail DescriptionError.bad_line(
    line_number,
    "the text after listed as needs exactly one placeholder, such as \{map}",
  )
}

fn Rule.problem(self) -> Text? {
  var bound = @index.placeholders()
  if @listed_as?.placeholder is some(name) {
    if bound.has(name) {
      return "\{{name}} is read from the index, so it can't be left of the arrow"
    }

    if not @target.placeholders().has(name) { return "\{{name}} has to be in every target" }
    if @target.text.has('*') { return "a target can't have both a * and listed as" }
    bound.push(name)
  }

  name = try @target.placeholders().first_where(name => not bound.has(name))
  "\{{name}} has to be on the left of the arrow too"
}

fn parse_pattern(text: Str, line_number: Int) -> Pattern {
  Pattern.parse(text.trim()) catch e { fail DescriptionError.bad_line(line_number, e.message) }
}

pub fn Description.ignores(self, path: Str) -> Bool {
  @ignored.any(pattern => pattern.covers(path))
}

// Returns whether readers use this name. Any other is the exporter's own business.
pub fn Description.describes(self, path: Str) -> Bool {
  @rules.any(rule => rule.index.matches(path) or rule.target.matches(path)) and not @ignores(path)
}

// Returns whether readers could use a name at any depth in this folder.
pub fn Description.reaches_into(self, folder: Str) -> Bool {
  @rules.any(rule => @is_used_in(folder, rule.index) or @is_used_in(folder, rule.target))
}

fn Description.is_used_in(self, folder: Str, pattern: Pattern) -> Bool {
  pattern.reaches_into(folder)
    and not @ignored.any(ignored => ignored.covers_within(folder, pattern))
}

pub fn Description.is_index(self, path: Str) -> Bool {
  @rules.any(rule => rule.index.matches(path)) and not @ignores(path)
}

// Returns whether it's the index of a rule with `listed as`. No other file is read.
pub fn Description.reads(self, path: Str) -> Bool {
  @rules.any(rule => rule.listed_as is not none and rule.index.matches(path)) and not @ignores(path)
}

// Returns whether it matches the target of a rule with `listed as`, and isn't that rule's index.
pub fn Description.is_meant_to_be_listed(self, path: Str) -> Bool {
  @rules.any(rule => {
    rule.listed_as is not none and rule.target.matches(path) and not rule.index.matches(path)
  })
}

// Returns what an index with these contents lists. `known` is the paths that the run saw.
pub fn Description.listed_by(
  self,
  index: Str,
  contents: [u8],
  known: Set<Text>,
) -> List<Reference> {
  var listed = List<Reference>()
  for rule in @rules {
    template = rule.listed_as else continue
    var readings = rule.index.bindings(index)
    if readings.is_empty() { continue }
    for value in Set.of(template.find_all(contents)) {
      for edit bound in readings { bound[template.placeholder] = value }
      named = rule.named_targets(readings, path => @ignores(path))
      if not named.is_empty() and not named.has(index) { listed.append(one_of(named, known)) }
    }
  }

  listed
}

// Returns which of `paths` these indexes may list, for when their contents aren't known. A rule's
// other indexes are left out, or any two would seem to refer to each other.
pub fn Description.possible_lists(self, indexes: [Text], paths: [Text]) -> References {
  var lists = References()
  for rule in @rules {
    if rule.listed_as is none { continue }
    targets = rule.group_targets(paths.filter(path => not rule.index.matches(path)))
    for index in indexes {
      matching = targets.under(rule.index.bindings(index))
      lists.get_or_insert(index, []).append(optional(matching.keys()))
    }
  }

  lists
}

// Returns whether a rule has this very path, with no `*` or placeholder.
pub fn Description.spells_out(self, path: Str) -> Bool {
  @rules.any(rule => rule.index.text == path or rule.target.text == path)
}

// Returns the patterns that match none of `paths`, which are likely to be mistyped.
pub fn Description.unmatched_patterns(self, paths: [Text]) -> List<Text> {
  var unmatched = List<Text>()
  for rule in @rules {
    if not paths.any(path => rule.index.matches(path)) { unmatched.push_unique(rule.index.text) }
    if not paths.any(path => rule.target.matches(path)) { unmatched.push_unique(rule.target.text) }
  }

  unmatched
}

// Applies the rules without `listed as` to `paths`. A required target is included even if it isn't
// among them.
pub fn Description.references(self, paths: [Text]) -> References {
  var known = Set.of(paths), references = @direct_references(paths)

  // A missing target may be an index too. A rule such as `{a} -> {a}.x` would go on adding them
  // forever, so a chain is followed only as far as it could go without using a rule twice.
  for _ in 1..@rules.size {
    count = known.size
    for _, targets in references {
      known.extend(targets.map(reference => copy reference.target))
    }

    if known.size == count { break }
    references = @direct_references(known.keys())
  }

  references
}

fn Description.direct_references(self, paths: [Text]) -> References {
  var is_required = Map<(Text, Text, List<Text>), Bool>()
  for rule in @rules {
    if rule.listed_as is not none { continue }
    for (index, reference) in rule.apply(paths, path => @ignores(path)) {
      edit required =
        is_required.get_or_insert((index, reference.target, reference.stand_ins), false)
      required = required or reference.is_required
    }
  }

  var references = References()
  for (index, target, stand_ins), required in is_required {
    if index == target { continue }
    references.get_or_insert(index, []).push(Reference { target, is_required: required, stand_ins })
  }

  references
}

fn Rule.apply(self, all_paths: [Text], is_ignored: fn(Str) -> Bool) -> List<(Text, Reference)> {
  paths = all_paths.filter(path => not is_ignored(path))

  targets = @group_targets(paths)
  var found = List<(Text, Reference)>()
  for index in paths {
    readings = @index.bindings(index)
    matching = targets.under(readings)
    named = @named_targets(readings, is_ignored)
    referred = if named.is_empty() { optional(matching.keys()) } else { one_of(named, matching) }
    for reference in referred { found.push((index, reference)) }
  }

  found
}

// Grouping the targets by the placeholders that they share with the index saves comparing each
// index with every file.
type TargetGroups { names: List<Text>, by_values: Map<List<Text>, List<Text>> = Map() }

fn Rule.group_targets(self, paths: [Text]) -> TargetGroups {
  var groups = TargetGroups {
    names: @target.placeholders().filter(name => @index.placeholders().has(name)),
  }

  for path in paths {
    for bound in @target.bindings(path) {
      groups.by_values.get_or_insert(values_of(groups.names, bound), []).push(path)
    }
  }

  groups
}

// Returns the targets that go with any of these readings of an index's name.
fn TargetGroups.under(self, readings: [Bindings]) -> Set<Text> {
  var matching = Set<Text>()
  for bound in readings {
    if @by_values.get(values_of(@names, bound)) is some(group) { matching.extend(group) }
  }

  matching
}

// Returns the path that the target names outright under each reading of its index's name.
fn Rule.named_targets(self, readings: [Bindings], is_ignored: fn(Str) -> Bool) -> List<Text> {
  readings
    .filter_map(bound => @target.fill(bound))
    .filter(path => @target.matches(path) and not is_ignored(path))
}

// An index needs one of the targets in `named`. If several are `known`, it may list any of those.
fn one_of(named: [Text], known: Set<Text>) -> List<Reference> {
  seen = Set.of(named.filter(path => known.has(path))).keys()
  if seen.size <= 1 {
    return [Reference { target: seen.first() else named[0], is_required: true }]
  }

  optional(seen) + [Reference { target: seen[0], is_required: true, stand_ins: seen[1..] }]
}

fn optional(paths: [Text]) -> List<Reference> {
  paths.map(target => Reference { target, is_required: false })
}

fn values_of(names: [Text], bound: Bindings) -> List<Text> {
  names.map(name => copy (bound.get(name) else panic("every placeholder is bound")))
}
