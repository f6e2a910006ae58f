// The events that a finding cites. Only `cite` can make them, and it copies them from the trace.
import ./trace { Action, Event, EventNumber, before_run }

pub data Citation { number: EventNumber, time: Duration, action: Action }

pub type Evidence { pub readonly citations: List<Citation> }

// Every citation is one of `events`, and they're in the same order, with none twice.
pub spec fn Evidence.is_observed_in(self, events: [Event]) -> Bool {
  (every cited in @citations {
    1 <= cited.number <= events.size
      and cited.action == events[cited.number - 1].action
      and cited.time == events[cited.number - 1].time
  }) and every i in 1..@citations.size { @citations[i - 1].number < @citations[i].number }
}

pub spec fn Evidence.cites(self, number: Int) -> Bool {
  @citations.any(cited => cited.number == number)
}

// `numbers` may be in any order, and may have repeats, or `before_run`, which isn't an event.
pub fn cite(events: [Event], numbers: [EventNumber]) -> Evidence {
  claim result.is_observed_in(events)

  // It cites just the events that were asked for.
  claim every cited in result.citations { numbers.has(cited.number) }
  claim every number in numbers { number == before_run or result.cites(number) }

  var citations = List<Citation>(), latest: EventNumber = before_run
  in_order = numbers.sorted()
  for at, number in in_order {
    invariant every cited in citations { cited.number <= latest }
    invariant at == in_order.size or latest <= in_order[at]
    invariant latest == before_run or citations.any(cited => cited.number == latest)
    invariant every done in in_order[..at] {
      done == before_run or citations.any(cited => cited.number == done)
    }

    if number == latest { continue }
    event = events[number - 1]
    citations.push(Citation { number, time: event.time, action: event.action })
    latest = number
  }

  Evidence { citations }
}
