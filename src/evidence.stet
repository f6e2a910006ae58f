// The events that a finding cites. Only `cite` can make them, and it copies them from the trace.
import ./trace { Action, Event, EventNumber, before_run }

pub data Citation { number: EventNumber, time: Duration, action: Action }

pub type Evidence { pub readonly citations: List<Citation> }

// `numbers` may be in any order, and may have repeats, or `before_run`, which isn't an event.
pub fn cite(events: [Event], numbers: [EventNumber]) -> Evidence {
  // Every citation is an event of the trace, and they're in the trace's order.
  claim every cited in result.citations {
    1 <= cited.number <= events.size
      and cited.action == events[cited.number - 1].action
      and cited.time == events[cited.number - 1].time
  }

  claim every i in 1..result.citations.size {
    result.citations[i - 1].number < result.citations[i].number
  }

  // It cites just the events that were asked for.
  claim every cited in result.citations { numbers.has(cited.number) }
  claim every number in numbers {
    number == before_run or result.citations.any(cited => cited.number == number)
  }

  var citations = List<Citation>(), latest: EventNumber = before_run
  for number in numbers.sorted() {
    if number == latest { continue }
    event = events[number - 1]
    citations.push(Citation { number, time: event.time, action: event.action })
    latest = number
  }

  Evidence { citations }
}
