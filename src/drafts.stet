// Builds a throw out of choices. Three lists of five narrow down its direction, three more its
// strength, and the last picks its softness. A shortcut gives the whole throw at once.
import server/store
import ./court { Softness }
import ./rolling { Direction, Strength, Throw }

pub const choices_per_throw = 7
const max_adjustments = 40

const list_size = 5
const lists_per_span = 3

// The directions or strengths from `low` to `high`, including both.
pub data Span { low: Int, high: Int }

const all_directions = Span { low: -62, high: 62 }
const all_strengths = Span { low: 6, high: 130 }

// One of the five equal parts of a span, counting from 0.
fn Span.part(self, index: Int) -> Span {
  size = (@high - @low + 1) / list_size
  Span { low: @low + index * size, high: @low + (index + 1) * size - 1 }
}

fn Span.parts(self) -> List<Span> { List.filled_by(list_size, index => @part(index)) }

fn Span.narrowed(self, picks: [Pick]) -> Span {
  var span = self
  for pick in picks { span = span.part(pick) }
  span
}

// What the player is asked next.
pub type Question =
  | direction(options: List<Span>)
  | strength(direction: Direction, options: List<Span>)
  | softness(direction: Direction, strength: Strength)
  | ready(Throw)

// An option's position in its list, counting from 0.
type Pick = Int where 0 <= it < list_size

// A throw that's being prepared. It holds the presses that still stand and nothing else, such as
// when they were made. `readied` has the throw that each shortcut made, oldest first. Those are all
// adjustments, except for a first one that takes the place of the picks.
pub type Draft { pub readonly picks: List<Pick> = [], pub readonly readied: List<Throw> = [] }
  where picks.size <= choices_per_throw,
    picks.size < choices_per_throw or picks[choices_per_throw - 1] < 3,
    readied.size == 0
      or (picks.size == 0 and readied.size <= 1 + max_adjustments)
      or (picks.size == choices_per_throw and readied.size <= max_adjustments)

pub Draft is store.Row
pub Draft is Equal

pub fn Draft.new() -> Draft { Draft {} }

pub fn Draft.is_empty(self) -> Bool {
  claim result == (self == Draft())

  @picks.is_empty() and @readied.is_empty()
}

pub fn Draft.question(self) -> Question uses nothing {
  if @readied.last() is some(throw) { return :ready(throw) }

  directions = all_directions.narrowed(@picks.first_items(lists_per_span))
  if @picks.size < lists_per_span { return :direction(directions.parts()) }

  strengths = all_strengths.narrowed(@picks[lists_per_span..].first_items(lists_per_span))
  if @picks.size < 2 * lists_per_span { return :strength(directions.low, strengths.parts()) }

  pick = @picks.get(2 * lists_per_span) else return :softness(directions.low, strengths.low)
  :ready(Throw { direction: directions.low, strength: strengths.low, softness: Softness.all[pick] })
}

// This is none until every choice has been made, or a shortcut has been taken.
pub fn Draft.throw(self) -> Throw? {
  claim (result is not none) == (@picks.size == 7 or @readied.size > 0)
  claim if @readied.size > 0 { result == @readied[@readied.size - 1] }

  // The choices are the digits of the direction and the strength, in base five, and the softness.
  claim if @readied.is_empty() and result is some(throw) {
    throw.direction == -62 + 25 * @picks[0] + 5 * @picks[1] + @picks[2]
      and throw.strength == 6 + 25 * @picks[3] + 5 * @picks[4] + @picks[5]
      and Int(throw.softness) == @picks[6]
  }

  if @question() is :ready(throw) { throw } else { none }
}

// There are six lists of five options, and then one of three. A shortcut skips them all.
pub spec fn Draft.offers(self, option: Int) -> Bool {
  @readied.is_empty()
    and ((@picks.size < 6 and 1 <= option <= 5) or (@picks.size == 6 and 1 <= option <= 3))
}

// Options are numbered from 1. Returns none if the current list has no such option.
pub fn Draft.with_choice(self, option: Int) -> Draft? {
  claim (result is not none) == @offers(option)
  claim if result is some(next) {
    next.picks == @picks + [option - 1] and next.readied.is_empty()
  }

  option_count = match @question() {
    :direction(options) | :strength(_, options) => options.size
    :softness(_, _) => Softness.all.size
    :ready(_) => 0
  }

  if 1 <= option <= option_count {
    Draft { ..copy self, picks: (copy @picks) + [option - 1] }
  } else {
    none
  }
}

// Whether there's a ready throw, which hasn't had all the adjustments that it may.
pub fn Draft.can_adjust(self) -> Bool {
  claim result == (@throw() is not none and @adjustments() < 40)

  if @picks.is_empty() { return 0 < @readied.size <= max_adjustments }
  @picks.size == choices_per_throw and @readied.size < max_adjustments
}

// How many presses have changed a throw that was already ready, and still stand.
pub spec fn Draft.adjustments(self) -> Int {
  if @picks.size == 0 and @readied.size > 0 { @readied.size - 1 } else { @readied.size }
}

pub fn Draft.with_shortcut(self, throw: Throw) -> Draft {
  proved require @is_empty() or @can_adjust()
  claim result.throw() == throw
  claim result.picks == @picks and result.readied == @readied + [throw]

  Draft { ..copy self, readied: (copy @readied) + [throw] }
}

// Undoes the latest choice, shortcut or adjustment. Returns none if there isn't one.
pub fn Draft.without_last_press(self) -> Draft? {
  claim (result is none) == @is_empty()
  claim if result is some(earlier) {
    if @readied.is_empty() {
      earlier.readied.is_empty() and earlier.picks + [@picks[@picks.size - 1]] == @picks
    } else {
      earlier.picks == @picks and earlier.readied + [@readied[@readied.size - 1]] == @readied
    }
  }

  if not @readied.is_empty() {
    return Draft { ..copy self, readied: @readied[..@readied.size - 1] }
  }

  if @picks.is_empty() { none } else { Draft { ..copy self, picks: @picks[..@picks.size - 1] } }
}

// A slip costs nothing: going back leaves the draft exactly as it was before the choice.
pub proof fn going_back_undoes_a_choice(draft: Draft, option: Int) {
  claim if draft.with_choice(option) is some(next) { next.without_last_press() == draft }
}

pub proof fn going_back_undoes_a_shortcut(draft: Draft, throw: Throw) {
  require draft.is_empty() or draft.can_adjust()

  claim draft.with_shortcut(throw).without_last_press() == draft
}
