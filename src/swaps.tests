import ./inspection { Inspection, inspect }
import ./references { Description }
import ./scripted { run_of, trace_of }

fn inspected(script: Str) -> Inspection {
  existing = "index maps/ maps/a .bak .next/ .next/a"
  inspect(Description.parse("index -> maps/*"), run_of(existing, script))
}

test "a map that's renamed onto its backup and back was missing" {
  findings = inspected("rename maps/a .bak; rename .bak maps/a").findings
  expect findings.map(finding => copy finding.problem)
    == [:out_of_step(:missing_target, "index", ["maps/a"])]
}

test "a swap is clean, even with another thread's events between its halves" {
  names = each(".bak maps/a", "maps/a .bak", ".next/ maps/", "maps/ .next/", "../a maps/a")
  expect inspected("begin-swap {names}; {each("", "new log")}; end-swap {names}").verdict()
    == :clean
}
