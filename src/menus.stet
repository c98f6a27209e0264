// The question that's put to a player or their assistant, and its short list of answers.
import json { Json }
import ./court { Softness }
import ./drafts { Draft, Span }
import ./hints { Outlook }
import ./matches { Match }
import ./rolling { Throw }
import ./shortcuts { Kind, Shortcut }
import ./words

pub data Option is Json { number: Int, label: Text, hint: Text? }
pub data ShortcutOption is Json { name: Text, label: Text, hint: Text }

pub data Menu is Json {
  step: Int,
  question: Text,
  options: List<Option>,
  shortcuts: List<ShortcutOption>,
  can_go_back: Bool,
  can_release: Bool,
}

// Returns none unless the viewer may prepare the next throw.
pub fn for_viewer(contest: Match, viewer_id: Str) -> Menu? {
  claim (result is not none) == contest.may_prepare(viewer_id)

  // The menu offers just the presses that would be accepted, at the step that they have to quote.
  claim if result is some(menu) {
    menu.step == contest.step
      and menu.can_go_back == (not contest.draft.is_empty())
      and menu.can_release == (contest.is_up(viewer_id) and contest.draft.throw() is not none)
      and every option: Int {
        contest.draft.offers(option) == (1 <= option <= menu.options.size)
      }
      and every at, option in menu.options { option.number == at + 1 }
  }

  // The throw that's read back is the one that a release would roll.
  claim before read_back(shown, _) { contest.draft.throw() == shown }
  claim if result is some(menu) and menu.can_release { read_back called }

  // It lists just the shortcuts that would be accepted, and each label ends with that one's throw.
  claim if result is some(menu) {
    menu.shortcuts.size == contest.shortcuts().size and every at, shortcut in contest.shortcuts() {
      menu.shortcuts[at].name == shortcut.kind.name
        and menu.shortcuts[at].label.ends_with(": {words.throw(shortcut.throw)}")
    }
  }

  if not contest.may_prepare(viewer_id) { return none }
  outlook = Outlook { box: contest.box_of(try contest.seat_up()), court: contest.game.end.court }
  (question, options) = ask(contest.draft, outlook, contest.is_up(viewer_id))
  Menu {
    step: contest.step,
    question,
    options,
    shortcuts: contest.shortcuts().map(shortcut => describe(shortcut, outlook)),
    can_go_back: not contest.draft.is_empty(),
    can_release: contest.draft.throw() is not none and contest.is_up(viewer_id),
  }
}

// A press that's been undone leaves no trace in the menu, but for its step.
pub proof fn the_step_changes_nothing_else(contest: Match, was: Match, viewer_id: Str) {
  require contest.differs_only_in_step(was)

  claim if for_viewer(contest, viewer_id) returns some(now)
      and for_viewer(was, viewer_id) returns some(before) {
    now == Menu { ..before, step: contest.step }
  }
}

fn ask(draft: Draft, outlook: Outlook, is_player: Bool) -> (Text, List<Option>) {
  thing = if outlook.court is none { "jack" } else { "ball" }
  var options = List<Option>()
  question = match draft.question() {
    :direction(spans) => {
      for span in spans {
        add(edit options, direction_label(span), outlook.for_directions(span))
      }

      "Which way should the {thing} go?"
    }
    :strength(direction, spans) => {
      for span in spans {
        add(edit options, strength_label(span), outlook.for_strengths(direction, span))
      }

      "It goes {words.direction(direction)}. How far should the {thing} roll?"
    }
    :softness(_, _) => {
      for softness in Softness.all {
        add(edit options, words.capitalized(softness.name), softness_hint(softness))
      }

      "How soft should the {thing} be?"
    }
    :ready(throw) => {
      next = if is_player { "Release it, or go back?" } else { "Only the player can release it." }

      "The {thing} is ready: {read_back(throw, outlook)} {next}"
    }
  }

  (question, options)
}

fn read_back(throw: Throw, outlook: Outlook) -> Text {
  claim result.starts_with(words.throw(throw))

  "{words.throw(throw)}. {outlook.for_throw(throw)}"
}

fn describe(shortcut: Shortcut, outlook: Outlook) -> ShortcutOption {
  ShortcutOption {
    name: shortcut.kind.name,
    label: "{purpose(shortcut.kind)}: {words.throw(shortcut.throw)}",
    hint: outlook.for_throw(shortcut.throw),
  }
}

// An assistant hears these too, so they don't say "your".
table purpose(kind: Kind) -> Str {
  :jack     => "Roll up to the jack"
  :knock    => "Knock the other side's closest ball"
  :last     => "Repeat the player's last throw"
  :left     => "Turn left by one degree"
  :right    => "Turn right by one degree"
  :shorter  => "Shorten by 10 cm"
  :longer   => "Lengthen by 10 cm"
  :softness => "Change the softness"
}

fn add(edit options: List<Option>, take label: Text, take hint: Text?) {
  options.push(Option { number: options.size + 1, label, hint })
}

fn direction_label(span: Span) -> Text {
  if span.low == span.high { return words.capitalized(words.direction(span.low)) }
  if span.high < 0 { return "{-span.high} to {words.direction(span.low)}" }
  if span.low > 0 { return "{span.low} to {words.direction(span.high)}" }
  "{words.direction(span.low)} to {words.direction(span.high)}"
}

fn strength_label(span: Span) -> Text {
  if span.low == span.high { return words.strength(span.low) }
  "{words.strength(span.low)} to {words.strength(span.high)}"
}

table softness_hint(softness: Softness) -> Text {
  :soft   => "Nudges what it hits, and is difficult to knock away."
  :medium => "In between."
  :hard   => "Knocks others far, and is easy to knock away."
}
