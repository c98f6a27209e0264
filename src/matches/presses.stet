// The four presses: choosing, taking a shortcut, going back and releasing.
part of matches

pub fn Match.choose(edit self, id: Str, step: Int, option: Int) {
  claim succeeds
    == ((old self).may_prepare(id) and step == old @step and (old @draft).offers(option))
  claim if succeeds {
    @step == step + 1
      and @draft.picks == (old @draft).picks + [option - 1]
      and @draft.readied.is_empty()
  } else {
    identical(self, old self)
  }

  claim if not (old self).may_prepare(id) {
    fails :not_your_turn
  } else if step != old @step {
    fails :old_step
  }

  @check_preparer(id, step)
  @draft = @draft.with_choice(option) else fail Refusal.no_such_option
  @step += 1
}

// The shortcuts of the player who's up.
pub fn Match.shortcuts(self) -> List<Shortcut> {
  claim if @seat_up() is some(seat) {
    result == shortcuts.offered(@game, seat, @box_of(seat), @draft)
  } else {
    result.is_empty()
  }

  seat = @seat_up() else return []
  shortcuts.offered(@game, seat, @box_of(seat), @draft)
}

pub fn Match.take_shortcut(edit self, id: Str, step: Int, name: Str) {
  claim succeeds
    == ((old self).may_prepare(id)
      and step == old @step
      and any listed in (old self).shortcuts() { listed.kind.name == name })
  claim if succeeds {
    @step == step + 1 and @seats == old @seats
  } else {
    identical(self, old self)
  }

  // The throw that was listed under that name is now the ready one, and going back undoes that.
  claim if succeeds {
    (old @draft) == @draft.without_last_press() and every listed in (old self).shortcuts() {
      if listed.kind.name == name { @draft.throw() == listed.throw }
    }
  }

  claim if not (old self).may_prepare(id) {
    fails :not_your_turn
  } else if step != old @step {
    fails :old_step
  }

  @check_preparer(id, step)
  shortcut = @shortcuts().first_where(it => it.kind.name == name) else fail Refusal.no_such_option
  @draft = @draft.with_shortcut(shortcut.throw)
  @step += 1
}

pub fn Match.go_back(edit self, id: Str, step: Int) {
  claim succeeds
    == ((old self).may_prepare(id) and step == old @step and not (old @draft).is_empty())
  claim if succeeds {
    @step == step + 1 and (old @draft).without_last_press() == @draft
  } else {
    identical(self, old self)
  }

  claim if not (old self).may_prepare(id) {
    fails :not_your_turn
  } else if step != old @step {
    fails :old_step
  }

  @check_preparer(id, step)
  @draft = @draft.without_last_press() else fail Refusal.nothing_chosen
  @step += 1
}

// This can't read a clock or a random number, so the choices alone decide where the ball goes.
pub fn Match.release(edit self, id: Str, step: Int) uses nothing {
  claim succeeds
    == ((old self).is_up(id) and step == old @step and (old @draft).throw() is not none)
  claim if succeeds { @step == step + 1 } else { identical(self, old self) }

  claim if succeeds { @is_release_of(old self) }

  // A press that comes again may have counted, so it gets a refusal that says to look again.
  claim if not (old self).may_prepare(id) {
    fails :not_your_turn
  } else if step != old @step {
    fails :old_step
  } else if not (old self).is_up(id) {
    fails :only_the_player
  }

  // What's rolled is the throw that was prepared, from the player's box, at what's on the court.
  claim before rolling.roll(pieces, box, rolled) {
    (old @draft).throw() == rolled
      and (old self).seat_up() is some(seat)
      and box == (old self).box_of(seat)
      and if (old @game).end.court is some(court) {
        pieces == court.pieces()
      } else {
        pieces.is_empty()
      }
  }

  @check_preparer(id, step)
  if not @is_up(id) { fail Refusal.only_the_player }
  throw = @draft.throw() else fail Refusal.not_ready
  seat = @seat_up() else panic("a player is up")
  @game.play(seat, @box_of(seat), throw)
  @draft = Draft()
  @step += 1
}

fn Match.check_preparer(self, id: Str, step: Int) {
  if not @may_prepare(id) { fail Refusal.not_your_turn }
  if step != @step { fail Refusal.old_step }
}

// Whether this is `was` after its prepared throw has been made, once, by the player who was up. The
// next throw starts from no choices.
pub spec fn Match.is_release_of(self, was: Match) -> Bool {
  was.seat_up() is some(seat)
    and was.draft.throw() is some(throw)
    and @game == was.game.after(seat, was.box_of(seat), throw)
    and @draft.is_empty()
    and @seats == was.seats
}

// After a shortcut and one press of back, by the player or their assistant, only the step has
// changed. Nothing calls this, and `stet prove` proves it.
pub fn a_stray_shortcut_costs_nothing(
  edit contest: Match,
  presser_id: Str,
  name: Str,
  undoer_id: Str,
) -> ProofOnly<Bool> fails nothing {
  proved require contest.may_prepare(undoer_id)
  claim result

  before = copy contest
  contest.take_shortcut(presser_id, contest.step, name) catch _ {
    return proof_only(contest == before)
  }

  contest.go_back(undoer_id, contest.step) catch _ { return proof_only(false) }
  proof_only(contest.differs_only_in_step(before))
}

pub spec fn Match.differs_only_in_step(self, was: Match) -> Bool {
  @seats == was.seats and @game == was.game and @draft == was.draft
}
