import random
import ./inspection { Inspection, inspect }
import ./references { Description }
import ./scripted { run_of, trace_of }
import ./trace { Action }

fn inspected(script: Str) -> Inspection {
  existing = "index maps/ maps/a .bak .next/ .next/a"
  inspect(Description.parse("index -> maps/*"), run_of(existing, script))
}

test "a map that's renamed onto its backup and back was missing" {
  findings = inspected("rename maps/a .bak; rename .bak maps/a").findings
  expect findings.map(finding => copy finding.problem)
    == [:out_of_step(:missing_target, "index", ["maps/a"])]
}

test "a swap is clean, even with another thread's events between its halves" {
  names = each(".bak maps/a", "maps/a .bak", ".next/ maps/", "maps/ .next/", "../a maps/a")
  expect inspected("begin-swap {names}; {each("", "new log")}; end-swap {names}").verdict()
    == :clean
}

test "a swap that nothing bears out is a doubt" {
  script = "{each("swap maps/a .bak", "rename maps/a .bak; rename .bak maps/a")}; publish .bak"
  expect inspected(script).doubts == [:maybe_renamed("maps/a", ".bak")]
}

test "renames that aren't back to back stay renames, unless something shows a swap" {
  aside_and_back = "rename a .tmp; rename .tmp a"
  script = "publish a; rewrite a; {aside_and_back}; {aside_and_back}"
  expect not trace_of("a", script).events.any(event => event.action is :swapped(_, _))
}

// Each starts and ends with a file `a` and an empty folder `m/`, in a folder that % stands for.
table Deed        | script: Str {
  swap_in         | "new %/t; begin-swap %/t %/a; end-swap %/t %/a; remove %/t"
  swap_out        | "new %/t; begin-swap %/a %/t; end-swap %/a %/t; remove %/t"
  swap_outside    | "begin-swap ../% %/a; end-swap ../% %/a"
  swap_folder     | "create %/n/; begin-swap %/n/ %/m/; end-swap %/n/ %/m/; remove %/n/"
  aside_and_back  | "new %/t; rename %/a %/t; rename %/t %/a"
  folder_and_back | "create %/n/; rename %/m/ %/n/; rename %/n/ %/m/"
  in_and_out      | "rewrite %/a; rename ../% %/a; rename %/a ../%; new %/a"
  move_all        | "rename %/ %-moved/; rename %-moved/ %/"
}

fn actions_of(step: Str) -> List<Action> {
  match step.words().list() {
    ["new", path] => [:created(path), :wrote(path), :closed(path)]
    ["rewrite", path] => [:wrote(path), :closed(path)]
    ["create", path] => [:created(path)]
    ["remove", path] => [:removed(path)]
    ["end-swap", _, _] => []
    [_, from, to] if from.starts_with("../") => [:moved_in(to)]
    [_, from, to] if to.starts_with("../") => [:moved_out(from)]
    ["begin-swap", first, second] => [:swapped(first, second)]
    ["rename", from, to] => [:renamed(from, to)]
    else => panic("unknown step: {step}")
  }
}

test "swaps are recorded as swaps and renames as renames, however threads mix them" (
  north: List<Deed>,
  south: List<Deed>,
  seed: u32,
) {
  var rng = random.new(seed)
  threads = [("north", north), ("south", south)].map(((folder, deeds)) => {
    deeds.flat_map(deed => deed.script.split(';').map(step => step.replace("%", folder)))
  })

  steps = scripted.interleave(edit rng, threads.filter(thread => not thread.is_empty()))
  recorded = trace_of("north/ north/a north/m/ south/ south/a south/m/", steps.join(";"))
  expect recorded.events.map(event => copy event.action) == steps.flat_map(step => actions_of(step))

  // A folder takes along only the file that's really in it.
  for event in recorded.events {
    if event.action is :renamed(from, _) and from.ends_with("-moved/") {
      expect event.moves.size == 1
    }
  }
}
