// What a save or a dismissal did to the accidents, for the log.
import ./repair { Accident }

pub type Event = opened(column: Size, heading: Text) | ended | dismissed

// Each is under its accident's number.
pub type Events = Map<Int, Event>

// Compares the accidents that were open with those that are. `dismissed` has the numbers that a
// person named. Any other that their dismissal closed has ended.
pub fn between(before: [Accident], after: [Accident], dismissed: [Int]) -> Events {
  (was_open, is_open) = (numbers(before), numbers(after))
  var events = Events()
  for accident in before {
    if is_open.has(accident.number) { continue }
    events[accident.number] = if dismissed.has(accident.number) { :dismissed } else { :ended }
  }

  for accident in after {
    if was_open.has(accident.number) { continue }
    events[accident.number] = :opened(accident.column, accident.heading)
  }

  events
}

fn numbers(accidents: [Accident]) -> Set<Int> { Set.of(accidents.map(accident => accident.number)) }
