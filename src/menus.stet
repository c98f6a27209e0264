// The question that's put to a player or their assistant, and its short list of answers.
import json { Json }
import ./court { Softness }
import ./drafts { Span }
import ./matches { Match }
import ./words

pub data Option is Json { number: Int, label: Text }

pub data Menu is Json {
  step: Int,
  question: Text,
  options: List<Option>,
  can_go_back: Bool,
  can_release: Bool,
}

// Returns none unless the viewer may prepare the next throw.
pub fn for_viewer(contest: Match, viewer_id: Str) -> Menu? {
  if not contest.may_prepare(viewer_id) { return none }
  thing = if contest.game.end.court is none { "jack" } else { "ball" }

  (question, labels) = match contest.draft.question() {
    :direction(spans) => ("Which way should the {thing} go?", spans.map(direction_label))
    :strength(direction, spans) => (
      "It goes {words.direction(direction)}. How far should the {thing} roll?",
      spans.map(strength_label),
    )
    :softness(_, _) => ("How soft should the {thing} be?", Softness.all.map(softness_label))
    :ready(throw) => ("The {thing} is ready: {words.throw(throw)}.", List<Text>())
  }

  Menu {
    step: contest.step,
    question,
    options: List.filled_by(labels.size, index => Option {
      number: index + 1,
      label: labels[index],
    }),
    can_go_back: not contest.draft.picks.is_empty(),
    can_release: contest.draft.throw() is not none and contest.is_up(viewer_id),
  }
}

fn direction_label(span: Span) -> Text {
  if span.low == span.high { return words.capitalized(words.direction(span.low)) }
  if span.high < 0 { return "{-span.high} to {words.direction(span.low)}" }
  if span.low > 0 { return "{span.low} to {words.direction(span.high)}" }
  "{words.direction(span.low)} to {words.direction(span.high)}"
}

fn strength_label(span: Span) -> Text {
  if span.low == span.high { return words.strength(span.low) }
  "{words.strength(span.low)} to {words.strength(span.high)}"
}

table softness_label(softness: Softness) -> Text {
  :soft   => "Soft: nudges what it hits, and is hard to knock away"
  :medium => "Medium: in between"
  :hard   => "Hard: knocks others far, and is easy to knock away"
}
