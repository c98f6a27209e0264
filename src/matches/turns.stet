// How far a match has got, and whose turn it is.
part of matches

pub type Stage = inviting | called_off | playing | forfeited | finished
pub Stage is Json

pub fn Match.stage(self) -> Stage {
  // Play needs everyone to have accepted, a throw to be due, and a player on each side.
  claim (result == :called_off) == @seats.has(:declined)
  claim (result is :inviting | :called_off) == not @has_begun()
  claim (result == :finished) == (@has_begun() and @game.end.next_side() is none)
  claim if result is :playing | :forfeited {
    (result == :playing) == (@has_players(:red) and @has_players(:blue))
  }

  if @seats.any(seat => seat is :declined) { return :called_off }
  if @seats.any(seat => seat is :invited(_)) { return :inviting }
  if @game.is_over() { return :finished }
  if @has_players(:red) and @has_players(:blue) { :playing } else { :forfeited }
}

spec fn Match.has_begun(self) -> Bool {
  every seat in @seats { seat is :taken(_, _) | :vacated }
}

pub fn Match.has_players(self, side: Side) -> Bool {
  any at in 0..@seats.size { ends.side_at(at) == side and @seats[at].is_taken() }
}

pub fn Match.winner(self) -> Side? {
  claim every side: Side {
    (result == side) == match @stage() {
      :finished => @game.points_earned(side) > @game.points_earned(side.other())
      :forfeited => @has_players(side)
      :inviting | :called_off | :playing => false
    }
  }

  match @stage() {
    :finished => @game.side_ahead()
    :forfeited => Side.all.first_where(side => @has_players(side))
    :inviting | :called_off | :playing => none
  }
}

// The players take the middle boxes.
pub fn Match.box_of(self, seat: Size) -> ThrowingBox {
  // As many boxes are empty on the left as on the right.
  claim (result - 1) - seat == (6 - result) - (@seats.size - 1 - seat)

  4 - @seats.size / 2 + seat
}

// The seat of the player who's up, while the match is being played.
pub fn Match.seat_up(self) -> Size? {
  claim (result is not none) == (@stage() == :playing)
  claim if result is some(seat) {
    seat < @seats.size and @seats[seat].is_taken() and @game.end.next_side() == ends.side_at(seat)
  }

  // It's the first player who's still there, counting on from where the side's rotation has got to.
  claim if result is some(seat) {
    (team_size, due) = (@seats.size / 2, @game.end.rotation(ends.side_at(seat)))
    every mate in 0..@seats.size {
      if ends.side_at(mate) == ends.side_at(seat) and @seats[mate].is_taken() {
        (seat / 2 - due).floor_mod(team_size) <= (mate / 2 - due).floor_mod(team_size)
      }
    }
  }

  if @stage() != :playing { return none }
  side = try @game.end.next_side()
  (first, team_size) = (if side == :red { 0 } else { 1 }, @seats.size / 2)

  // If it's the turn of someone who has left, the next teammate throws for them.
  for passed in 0..team_size {
    seat = first + 2 * ((@game.end.rotation(side) + passed) % team_size)
    if @seats[seat].is_taken() { return seat }
  }

  panic("both sides have players")
}

pub fn Match.is_up(self, id: Str) -> Bool {
  // The store's rules call this too, so only this claim would notice a slip in it.
  claim result == any at, seat in @seats {
    @seat_up() == at and seat is :taken(player, _) and player.id == id
  }

  @seat_up() is some(at) and @seats[at] is :taken(player, _) and player.id == id
}

pub proof fn one_player_is_up_at_a_time(contest: Match, one: Str, another: Str) {
  claim if contest.is_up(one) and contest.is_up(another) { one == another }
}

pub fn Match.may_prepare(self, id: Str) -> Bool {
  // It's the player who's up and that player's own assistant, and nobody else.
  claim result == any at, seat in @seats {
    @seat_up() == at
      and seat is :taken(player, assistant)
      and (player.id == id or assistant?.id == id)
  }

  @is_up(id) or (@seat_up() is some(at) and @seats[at].assistant()?.id == id)
}
