// Closes the accidents that a person says were deliberate.
part of repair

pub data NoSuchAccident { number: Int }

pub NoSuchAccident is Shown {
  fn text(self) -> Text { "accident {@number} isn't open" }
}

// Treats these accidents as if they had been deliberate edits.
pub fn Repair.dismiss(edit self, numbers: [Int], latest: Sheet) {
  // It's refused just if one of them isn't open, and then changes nothing.
  claim fails == any number in numbers { not (old self).is_open(number) }
  claim if fails { identical(self, old self) }
  claim @alarms == old @alarms

  // It opens none.
  claim every accident in @accidents { (old self).is_open(accident.number) }

  // The accidents are closed, and a cell that's still blamed is so for one that stands.
  claim if succeeds {
    every number in numbers { not @is_open(number) }
  }

  claim if succeeds {
    every place, left in @losses {
      (old @losses).get(place) is some(losses) and any at in 0..losses.size {
        (old self).stands(losses, at, numbers) and left[0] == losses[at]
      }
    }
  }

  // The cells of other accidents are still repaired, to what they held before the first that
  // stands.
  claim if succeeds {
    every place, losses in old @losses {
      every at, loss in losses {
        if (old self).is_first_standing(losses, at, numbers)
            and not values.is_same(loss.value, latest.at(place)) {
          @losses.get(place) is some(left) and left[0] == loss
        }
      }
    }
  }

  for number in numbers {
    if not @accidents.any(accident => accident.number == number) { fail NoSuchAccident { number } }
  }

  var kept = Map<Place, Losses>()
  for place, losses in @losses {
    invariant every done, left in kept {
      @losses.get(done) is some(had) and @is_left_of(left, had, numbers)
    }

    invariant every done, had in @losses {
      _rest.has(done) or kept.has(done) or every at in 0..had.size { not @stands(had, at, numbers) }
    }

    left = @standing(losses, numbers)
    if not left.is_empty() { kept[place] = left }
  }

  @losses = kept
  @close_settled(latest)
}

// What's left of a cell's losses once these accidents are dismissed.
fn Repair.standing(self, losses: [Loss], dismissed: [Int]) -> List<Loss> {
  claim if result.is_empty() {
    every at in 0..losses.size { not @stands(losses, at, dismissed) }
  } else {
    @is_left_of(result, losses, dismissed)
  }

  // An edit replaces whatever earlier accidents left in the cell. Dropping zeros only respells it.
  last_edit = losses.find_last_where(loss => {
    dismissed.has(loss.accident) and @accidents.any(accident => {
      accident.number == loss.accident and accident.slip is not :zeros_lost
    })
  }) else -1

  var left = List<Loss>()
  for at in last_edit + 1..losses.size {
    if not dismissed.has(losses[at].accident) { left.push(losses[at]) }
  }

  left
}

// Whether `left` starts with the first of these losses that stands, and has none that's dismissed.
spec fn Repair.is_left_of(self, left: [Loss], losses: [Loss], dismissed: [Int]) -> Bool {
  left.size > 0
    and (every loss in left { losses.has(loss) and not dismissed.has(loss.accident) })
    and any at in 0..losses.size {
      @is_first_standing(losses, at, dismissed) and left[0] == losses[at]
    }
}

// Whether one of a cell's losses is still to be repaired once these accidents are dismissed. It
// isn't if a dismissed one has overwritten the cell since.
spec fn Repair.stands(self, losses: [Loss], at: Int, dismissed: [Int]) -> Bool {
  0 <= at < losses.size
    and not dismissed.has(losses[at].accident)
    and every later in at + 1..losses.size {
      not @is_overwriting(losses[later].accident, dismissed)
    }
}

spec fn Repair.is_overwriting(self, number: Int, dismissed: [Int]) -> Bool {
  dismissed.has(number) and any accident in @accidents {
    accident.number == number and accident.slip is not :zeros_lost
  }
}

spec fn Repair.is_first_standing(self, losses: [Loss], at: Int, dismissed: [Int]) -> Bool {
  @stands(losses, at, dismissed)
    and every earlier in 0..at { not @stands(losses, earlier, dismissed) }
}
