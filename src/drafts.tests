// The options that lead to a throw.
pub fn options_for(throw: Throw) -> List<Int> {
  var options = List<Int>()
  for offset in [throw.direction + 62, throw.strength - 6] {
    options.extend([offset / 25 + 1, offset / 5 % 5 + 1, offset % 5 + 1])
  }

  options + [Int(throw.softness) + 1]
}

fn Span.has(self, value: Int) -> Bool { @low <= value <= @high }

test "every throw can be built, and lies within each option that was chosen on the way" {
  for direction in -62..=62 {
    for strength in 6..=130 {
      for softness in Softness.all {
        throw = Throw { direction, strength, softness }
        var draft = Draft()
        for option in options_for(throw) {
          expect match draft.question() {
            :direction(spans) => spans.size == 5 and spans[option - 1].has(direction)
            :strength(aim, spans) =>
              aim == direction and spans.size == 5 and spans[option - 1].has(strength)
            :softness(aim, roll) => aim == direction and roll == strength
            :ready(_) => false
          }

          draft = draft.with_choice(option) else panic("the option is on the list")
        }

        expect draft.throw() == throw
      }
    }
  }
}

test "an option that isn't on the list is refused" {
  expect Draft().with_choice(each(0, 6, -1, Int.min_value(), Int.max_value())) is none
  expect Draft { picks: [2, 2, 2, 2, 2, 2] }.with_choice(4) is none
  expect Draft { picks: [2, 2, 2, 2, 2, 2, 2] }.with_choice(1) is none
}

test "going back takes away the last choice" {
  expect Draft { picks: [4, 0] }.without_last_choice() == Draft { picks: [4] }
  expect Draft().without_last_choice() is none
}
