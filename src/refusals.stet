// Why a request about a match or an assistant is refused, and what the client is told.
import error

// A case's name is the reply's `error` code.
pub table Refusal | status: u16 | message: Literal {
  // Any request that names a member.
  unknown_name    | 400         | "Nobody has joined under that name."

  // Seats.
  uneven_sides    | 400         | "The sides need the same number of players: one, two or three."
  named_twice     | 400         | "A player can be named only once."
  host_not_named  | 400         | "Name yourself on one of the sides."
  not_invited     | 409         | "You have no open invitation to this match."

  // Assistants.
  not_a_player    | 403         | "Only a player who has accepted can choose an assistant."
  own_assistant   | 400         | "Your assistant has to be someone else."
  not_assisting   | 409         | "You aren't assisting anyone in this match."

  // Presses, in the order that they're checked.
  not_your_turn   | 403         | "It isn't your turn."
  old_step        | 409         | "The throw has changed since you looked, so nothing was done. Look again."
  only_the_player | 403         | "An assistant can prepare a throw, but only the player can release it."
  no_such_option  | 400         | "That option isn't on the list."
  nothing_chosen  | 409         | "There is no choice to go back on."
  not_ready       | 409         | "The throw isn't ready. Finish choosing first."
}

pub fn Refusal.to_error(self) -> error.Error { error.new(@status, "{@message}", code: "{self}") }
