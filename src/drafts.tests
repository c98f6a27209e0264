// The options that lead to a throw.
pub fn options_for(throw: Throw) -> List<Int> {
  var options = List<Int>()
  for offset in [throw.direction + 62, throw.strength - 6] {
    options.extend([offset / 25 + 1, offset / 5 % 5 + 1, offset % 5 + 1])
  }

  options + [Int(throw.softness) + 1]
}

fn Span.has(self, value: Int) -> Bool { @low <= value <= @high }

test "every throw can be built, and lies within each option that was chosen on the way" {
  for direction in -62..=62 {
    for strength in 6..=130 {
      for softness in Softness.all {
        throw = Throw { direction, strength, softness }
        var draft = Draft()
        for option in options_for(throw) {
          expect match draft.question() {
            :direction(spans) => spans.size == 5 and spans[option - 1].has(direction)
            :strength(aim, spans) =>
              aim == direction and spans.size == 5 and spans[option - 1].has(strength)
            :softness(aim, roll) => aim == direction and roll == strength
            :ready(_) => false
          }

          draft = draft.with_choice(option) else panic("the option is on the list")
        }

        expect draft.throw() == throw
      }
    }
  }
}

test "an option that isn't on the list is refused" {
  expect Draft().with_choice(each(0, 6, -1, Int.min_value(), Int.max_value())) is none
  expect Draft { picks: [2, 2, 2, 2, 2, 2] }.with_choice(4) is none
  expect Draft { picks: [2, 2, 2, 2, 2, 2, 2] }.with_choice(1) is none
}

test "going back takes away the last choice" {
  expect Draft { picks: [4, 0] }.without_last_press() == Draft { picks: [4] }
  expect Draft().without_last_press() is none
}

const lob = Throw { direction: 7, strength: 31, softness: :hard }

test "a shortcut makes a throw ready, and leaves nothing to choose" {
  draft = Draft().with_shortcut(lob)
  expect draft.throw() == lob and draft.question() == :ready(lob) and not draft.is_empty()
  expect draft.with_choice(each(1..=5)) is none
}

test "a throw takes 40 adjustments however it began, and going back undoes every press" {
  var draft = Draft(), earlier = List<Draft>()
  if each(true, false) {
    earlier.push(draft)
    draft = draft.with_shortcut(lob)
  } else {
    for option in options_for(lob) {
      expect not draft.can_adjust()
      earlier.push(draft)
      draft = draft.with_choice(option) else panic("the option is on the list")
    }
  }

  for direction in 1..=40 {
    expect draft.can_adjust()
    earlier.push(draft)
    draft = draft.with_shortcut(Throw { ..lob, direction })
  }

  expect not draft.can_adjust() and draft.throw() == Throw { ..lob, direction: 40 }
  for was in reverse earlier {
    draft = draft.without_last_press() else panic("a press still stands")
    expect draft == was
  }
}
