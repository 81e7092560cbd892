// What a save or a dismissal did to the accidents, for the log.
import ./accident { Accident }

pub type Event = opened(column: Size, heading: Text) | ended | dismissed

// Each is under its accident's number.
pub type Events = Map<Int, Event>

// Compares the accidents that were open with those that are. `dismissed` has the numbers that a
// person named. Any other that their dismissal closed has ended.
pub fn between(before: [Accident], after: [Accident], dismissed: [Int]) -> Events {
  // An accident has an event just if it has come or gone.
  claim every number: Int {
    result.has(number) == (is_among(before, number) != is_among(after, number))
  }

  claim every number, event in result {
    match event {
      :opened(column, heading) => any accident in after {
        accident.number == number and accident.column == column and accident.heading == heading
      }
      :ended => is_among(before, number) and not dismissed.has(number)
      :dismissed => is_among(before, number) and dismissed.has(number)
    }
  }

  (was_open, is_open) = (numbers(before), numbers(after))
  var events = Events()
  for at, accident in before {
    invariant every number: Int {
      events.has(number) == (is_among(before[..at], number) and not is_open.has(number))
    }

    if is_open.has(accident.number) { continue }
    events[accident.number] = if dismissed.has(accident.number) { :dismissed } else { :ended }
  }

  for at, accident in after {
    invariant every number: Int {
      events.has(number)
        == if was_open.has(number) {
          not is_open.has(number)
        } else {
          is_among(after[..at], number)
        }
    }

    if was_open.has(accident.number) { continue }
    events[accident.number] = :opened(accident.column, accident.heading)
  }

  events
}

spec fn is_among(accidents: [Accident], number: Int) -> Bool {
  any accident in accidents { accident.number == number }
}

fn numbers(accidents: [Accident]) -> Set<Int> {
  claim every number: Int { result.has(number) == is_among(accidents, number) }

  Set.of(accidents.map(accident => accident.number))
}
