// Builds a throw out of choices. Three lists of five narrow down its direction, three more its
// strength, and the last picks its softness.
import server/store
import ./court { Softness }
import ./rolling { Direction, Strength, Throw }

pub const choices_per_throw = 7

const list_size = 5
const lists_per_span = 3

// The directions or strengths from `low` to `high`, including both.
pub data Span { low: Int, high: Int }

const all_directions = Span { low: -62, high: 62 }
const all_strengths = Span { low: 6, high: 130 }

// One of the five equal parts of a span, counting from 0.
fn Span.part(self, index: Int) -> Span {
  size = (@high - @low + 1) / list_size
  Span { low: @low + index * size, high: @low + (index + 1) * size - 1 }
}

fn Span.parts(self) -> List<Span> { List.filled_by(list_size, index => @part(index)) }

fn Span.narrowed(self, picks: [Pick]) -> Span {
  var span = self
  for pick in picks { span = span.part(pick) }
  span
}

// What the player is asked next.
pub type Question =
  | direction(options: List<Span>)
  | strength(direction: Direction, options: List<Span>)
  | softness(direction: Direction, strength: Strength)
  | ready(Throw)

// An option's position in its list, counting from 0.
type Pick = Int where 0 <= it < list_size

// A throw that's being prepared. It holds the choices and nothing else, such as when they were
// made.
pub type Draft { pub readonly picks: List<Pick> = [] }
  where picks.size <= choices_per_throw,
    picks.size < choices_per_throw or picks[choices_per_throw - 1] < 3

pub Draft is store.Row
pub Draft is Equal

pub fn Draft.new() -> Draft { Draft {} }

pub fn Draft.question(self) -> Question uses nothing {
  directions = all_directions.narrowed(@picks.first_items(lists_per_span))
  if @picks.size < lists_per_span { return :direction(directions.parts()) }

  strengths = all_strengths.narrowed(@picks[lists_per_span..].first_items(lists_per_span))
  if @picks.size < 2 * lists_per_span { return :strength(directions.low, strengths.parts()) }

  pick = @picks.get(2 * lists_per_span) else return :softness(directions.low, strengths.low)
  :ready(Throw { direction: directions.low, strength: strengths.low, softness: Softness.all[pick] })
}

// This is none until every choice has been made.
pub fn Draft.throw(self) -> Throw? {
  claim (result is not none) == (@picks.size == 7)

  // The choices are the digits of the direction and the strength, in base five, and the softness.
  claim if result is some(throw) {
    throw.direction == -62 + 25 * @picks[0] + 5 * @picks[1] + @picks[2]
      and throw.strength == 6 + 25 * @picks[3] + 5 * @picks[4] + @picks[5]
      and Int(throw.softness) == @picks[6]
  }

  if @question() is :ready(throw) { throw } else { none }
}

// There are six lists of five options, and then one of three.
pub spec fn Draft.offers(self, option: Int) -> Bool {
  (@picks.size < 6 and 1 <= option <= 5) or (@picks.size == 6 and 1 <= option <= 3)
}

// Options are numbered from 1. Returns none if the current list has no such option.
pub fn Draft.with_choice(self, option: Int) -> Draft? {
  claim (result is not none) == @offers(option)
  claim if result is some(next) { next.picks == @picks + [option - 1] }

  option_count = match @question() {
    :direction(options) | :strength(_, options) => options.size
    :softness(_, _) => Softness.all.size
    :ready(_) => 0
  }

  if 1 <= option <= option_count { Draft { picks: (copy @picks) + [option - 1] } } else { none }
}

// Returns none if nothing has been chosen.
pub fn Draft.without_last_choice(self) -> Draft? {
  claim (result is none) == @picks.is_empty()
  claim if result is some(earlier) { earlier.picks + [@picks[@picks.size - 1]] == @picks }

  if @picks.is_empty() { none } else { Draft { picks: @picks[..@picks.size - 1] } }
}

// A slip costs nothing: going back leaves the draft exactly as it was before the choice.
pub proof fn going_back_undoes_a_choice(draft: Draft, option: Int) {
  claim if draft.with_choice(option) is some(next) { next.without_last_choice() == draft }
}
