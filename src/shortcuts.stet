// Whole throws that take one press each.
import ./court { Ball, Court, Side, Softness }
import ./drafts { Draft }
import ./ends
import ./games { Game }
import ./hints { Outlook }
import ./rolling { Direction, Strength, Throw, ThrowingBox }

// These are in the order that they're offered, and a request gives one's name.
pub type Kind = jack | knock | last | left | right | shorter | longer | softness

pub data Shortcut { kind: Kind, throw: Throw }

// What's offered to the player in this seat, who has prepared this much of their throw.
pub fn offered(game: Game, seat: Size, box: ThrowingBox, draft: Draft) -> List<Shortcut> {
  // It's every one that applies and no other, once each and in order.
  claim every shortcut in result {
    throw_for(shortcut.kind, game, seat, box, draft) == shortcut.throw
  }

  claim every kind: Kind {
    if throw_for(kind, game, seat, box, draft) is some(throw) {
      result.has(Shortcut { kind, throw })
    }
  }

  claim every at, shortcut in result {
    every earlier in 0..at { Int(result[earlier].kind) < Int(shortcut.kind) }
  }

  var shortcuts = List<Shortcut>()
  for kind in Kind.all {
    if throw_for(kind, game, seat, box, draft) is some(throw) {
      shortcuts.push(Shortcut { kind, throw })
    }
  }

  shortcuts
}

// Returns none if this shortcut doesn't apply.
fn throw_for(kind: Kind, game: Game, seat: Size, box: ThrowingBox, draft: Draft) -> Throw? {
  // Partway through the choices, and after 40 adjustments, there are none.
  claim if not draft.is_empty() {
    if draft.throw() is some(ready) and draft.adjustments() < 40 {
      result == adjusted(ready, kind)
    } else {
      result is none
    }
  }

  claim if draft.is_empty() {
    match kind {
      :jack => (result is none) == (game.end.court is none)
      :knock => result is none
        or (game.end.court is some(court)
          and any ball in court.balls { ball.side != ends.side_at(seat) })
      :last => result == game.latest_throw(seat)
      :left | :right | :shorter | :longer | :softness => result is none
    }
  }

  if draft.can_adjust() { return adjusted(try draft.throw(), kind) }
  if not draft.is_empty() { return none }
  outlook = Outlook { box, court: game.end.court }
  match kind {
    :jack => to_jack(outlook)
    :knock => knock(outlook, ends.side_at(seat).other())
    :last => game.latest_throw(seat)
    :left | :right | :shorter | :longer | :softness => none
  }
}

fn adjusted(throw: Throw, kind: Kind) -> Throw? {
  claim (result is not none) == match kind {
    :jack | :knock | :last => false
    :left => throw.direction > -62
    :right => throw.direction < 62
    :shorter => throw.strength > 6
    :longer => throw.strength < 130
    :softness => true
  }

  // Each changes one thing alone, by one notch.
  claim if result is some(next) {
    next.direction - throw.direction
        == (if kind == :left { -1 } else if kind == :right { 1 } else { 0 })
      and next.strength - throw.strength
        == (if kind == :shorter { -1 } else if kind == :longer { 1 } else { 0 })
      and Int(next.softness) == (Int(throw.softness) + if kind == :softness { 1 } else { 0 }) % 3
  }

  match kind {
    :jack | :knock | :last => none
    :left => Throw { ..throw, direction: try Direction.of(throw.direction - 1) }
    :right => Throw { ..throw, direction: try Direction.of(throw.direction + 1) }
    :shorter => Throw { ..throw, strength: try Strength.of(throw.strength - 1) }
    :longer => Throw { ..throw, strength: try Strength.of(throw.strength + 1) }
    :softness => Throw { ..throw, softness: next_softness(throw.softness) }
  }
}

table next_softness(softness: Softness) -> Softness {
  :soft   => :medium
  :medium => :hard
  :hard   => :soft
}

fn to_jack(outlook: Outlook) -> Throw? {
  jack = (try outlook.court).jack.spot
  Throw {
    direction: Direction.of(outlook.direction_to(jack)) else panic("every box can aim at the jack"),
    strength: Strength.of(outlook.strength_to(jack)) else panic("every box can reach the jack"),
    softness: :soft,
  }
}

fn knock(outlook: Outlook, opponent: Side) -> Throw? {
  target = try nearest_ball(try outlook.court, opponent)
  direction = try Direction.of(outlook.direction_to(target.piece.spot))
  Throw { direction, strength: rolling.full_strength, softness: :hard }
}

// Of two whose readings are equal, it's the lower-numbered.
fn nearest_ball(court: Court, side: Side) -> Ball? {
  claim (result is none) == every ball in court.balls { ball.side != side }
  claim if result is some(nearest) {
    nearest.side == side and court.balls.has(nearest) and every ball in court.balls {
      if ball.side == side {
        (court.distance_mm(nearest), nearest.number) <= (court.distance_mm(ball), ball.number)
      }
    }
  }

  court.balls
    .filter(ball => ball.side == side)
    .min_by(ball => (court.distance_mm(ball), ball.number))
}
