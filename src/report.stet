// Words what was observed for the developer.
import printf
import ./trace { Action, Event, EventNumber }

// Lists every event, one to a line.
pub fn event_log(events: [Event]) -> Text {
  var lines: List<Text> = ["Events"]
  for at, event in events { lines.push(event_line(at + 1, event)) }
  as_text(lines)
}

// File names come from another program, so they mustn't be able to forge a line or drive a
// terminal.
fn as_text(lines: [Text]) -> Text {
  lines.map(line => printf.replace_control_chars(line) + "\n").join("")
}

fn event_line(number: EventNumber, event: Event) -> Text {
  milliseconds = (event.time.float_seconds() * 1000.0).to_fixed(1)
  "    {"#{number}".pad_end(6)} {milliseconds.pad_start(8)} ms  {action_text(event.action)}"
}

fn action_text(action: Action) -> Text {
  match action {
    :created(path) => "create   {path}"
    :wrote(path) => "write    {path}"
    :closed(path) => "close    {path}"
    :removed(path) => "remove   {path}"
    :renamed(from, to) => "rename   {from} -> {to}"
    :moved_in(path) => "move in  {path}"
    :moved_out(path) => "move out {path}"
  }
}
