import random
import ./helpers { straight, wild }
import ./matches { make, name_up, prepare, started }
import ./rolling { Throw }

// The menu that Ann gets after these choices.
fn after(take contest: Match, options: [Int]) -> Menu {
  for option in options { contest.choose("ann", contest.step, option) }
  for_viewer(contest, "ann") else panic("Ann is up")
}

fn labels(options: [Int]) -> List<Text> {
  after(started("ann", "bo"), options).options.map(option => option.label)
}

test "each list divides the option that was chosen before it" {
  expect labels([]) == [
    "38 to 62 degrees left",
    "13 to 37 degrees left",
    "12 degrees left to 12 degrees right",
    "13 to 37 degrees right",
    "38 to 62 degrees right",
  ]
  expect labels([3, 3])
    == ["2 degrees left", "1 degree left", "Straight ahead", "1 degree right", "2 degrees right"]
  expect labels([3, 3, 4])[1] == "3.1 m to 5.5 m"
  expect labels([3, 3, 4, 2, 4]) == ["4.6 m", "4.7 m", "4.8 m", "4.9 m", "5.0 m"]
  expect labels([3, 3, 4, 2, 4, 5]) == ["Soft", "Medium", "Hard"]
}

test "a finished throw is read back before it's released" {
  menu = after(started("ann", "bo"), [3, 3, 4, 2, 4, 5, 1])
  expect menu.question
    == "The jack is ready: 1 degree right, rolling 5.0 m, soft. It will stop 4.90 m up the court, 41 cm left of the middle. Release it, or go back?"
  expect menu.options.is_empty() and menu.can_release and menu.can_go_back
}

test "only the player who's up gets a menu" {
  pairs = started("ann cy", "bo di")
  expect for_viewer(pairs, "ann") is some(menu) and not menu.can_go_back and not menu.can_release
  expect for_viewer(pairs, each("cy", "bo")) is none
}

test "following the hints leads to the jack" {
  var singles = started("ann", "bo")
  make(edit singles, straight())
  for wanted in [
    "Toward the jack", "Toward the jack", "Meets the jack", "As far as the jack",
    "As far as the jack", "As far as the jack", "Nudges",
  ] {
    options = after(singles, []).options
      .filter(option => option.hint is some(hint) and hint.contains(wanted))
    singles.choose("ann", singles.step, options[options.size / 2].number)
  }

  singles.release("ann", singles.step)
  expect singles.game.end.court is some(court) and court.distance_mm(court.balls[0]) == 21
}

test "a shortcut's label says what it does, and gives the whole throw" {
  var singles = started("ann", "bo")
  for throw in [straight(), straight(48), wild] { make(edit singles, throw) }
  menu = for_viewer(singles, "bo") else panic("Bo is up")
  expect menu.shortcuts.map(shortcut => "{shortcut.name} | {shortcut.label} | {shortcut.hint}") == [
    "jack | Roll up to the jack: 11 degrees left, rolling 5.1 m, soft | It will hit red 1 after 4.85 m.",
    "knock | Knock the other side's closest ball: 12 degrees left, rolling 13.0 m, hard | It will hit red 1 after 4.82 m.",
    "last | Repeat the player's last throw: 62 degrees left, rolling 13.0 m, medium | It will go out.",
  ]
}

test "each adjustment changes one thing, and its hint is about the throw that it would make" {
  menu = after(started("ann", "bo"), [3, 3, 3, 1, 3, 4, 2])
  expect menu.question.starts_with("The jack is ready: straight ahead, rolling 1.9 m, medium.")
  expect menu.shortcuts.map(shortcut => "{shortcut.name} | {shortcut.label} | {shortcut.hint}") == [
    "left | Turn left by one degree: 1 degree left, rolling 1.9 m, medium | It will stop 1.80 m up the court, 53 cm left of the middle.",
    "right | Turn right by one degree: 1 degree right, rolling 1.9 m, medium | It will stop 1.80 m up the court, 47 cm left of the middle.",
    "shorter | Shorten by 10 cm: straight ahead, rolling 1.8 m, medium | It will stop too short for the jack.",
    "longer | Lengthen by 10 cm: straight ahead, rolling 2.0 m, medium | It will stop 1.90 m up the court, 50 cm left of the middle.",
    "softness | Change the softness: straight ahead, rolling 1.9 m, hard | It will stop 1.80 m up the court, 50 cm left of the middle.",
  ]
}

// Takes a shortcut, and checks it against its label, its hint, a press of back and the lists.
fn take_and_check(edit contest: Match, name: Str, offer: ShortcutOption) {
  before = copy contest
  menu = for_viewer(before, name) else panic("they're up")
  contest.take_shortcut(name, contest.step, offer.name)
  expect contest.game == before.game and contest.step == before.step + 1

  told = offer.label.cut(':').1 else panic("the label gives no throw")
  expect for_viewer(contest, name) is some(ready)
    and ready.question.ends_with(" is ready:{told}. {offer.hint} Release it, or go back?")

  var undone = copy contest
  undone.go_back(name, undone.step)
  expect for_viewer(undone, name) == Menu { ..menu, step: menu.step + 2 }
}

test "through a match, each shortcut does as it says, can be undone and rolls as from the lists" (
  seed: u64,
) {
  var rng = random.new(seed), contest = started("ann cy", "bo di"), listed = copy contest
  while contest.stage() == :playing {
    name = name_up(contest)
    if contest.shortcuts().is_empty() or rng.below(4) == 0 {
      prepare(edit contest, name, Throw { ..straight(), direction: rng.below(41) - 20 })
    }

    for _ in 0..=rng.below(3) {
      offers = for_viewer(contest, name)?.shortcuts else panic("they're up")
      take_and_check(edit contest, name, offers[rng.below(offers.size)])
    }

    make(edit listed, contest.draft.throw() else panic("the throw is ready"))
    contest.release(name, contest.step)
    expect contest.game == listed.game
  }
}
