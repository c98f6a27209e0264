# Boccia at Your Pace

This is an HTTP service for playing boccia by correspondence. It's for people who want to play with
distant teammates, and whose hands may not be steady or quick, such as a teenager with cerebral palsy.
You build a throw from a few short lists, and take as long as you like. An assistant may prepare it for
you, but only you can release the ball. The service then rolls it, measures the court, and describes
what happened in plain words.

## Boccia in brief

Two sides, red and blue, roll balls as close as they can to a white target ball, the *jack*. A side
has one to three players, who share its six balls. Each player throws from one of six *boxes*, which
are numbered from the left. The court in front of them is 6 m wide and 10 m long, and a ball that
touches its side or back line is out.

A match is played in rounds, which are called *ends*. An end begins when a player throws the jack,
which has to stay in the court and pass the *V line*, 1.5 m to 3 m away. That player also throws the
first ball. From then on, the side that lies farther from the jack throws next, unless it has no balls
left. Whoever has the next throw is *up*. A ball may knock others aside, and a jack that's knocked
out of play is put back at the *cross*, in the middle of the court.

When all twelve balls have been thrown, the closer side scores one point for each ball that's closer
than the other side's nearest. The side with more points after the last end wins, and equal scores are
a draw.

## Starting the server

Build it, and leave it running:

    stet build
    tmp/main

It listens on 127.0.0.1:8080 and keeps its data in data/. The environment variables `HOST`, `PORT` and
`DATA` change those, and `HOSTS` lists the names that it answers to.

## Playing

Run this example in another terminal, on a server with no members yet. It needs bash, and curl 7.82 or
later. First, two people join, Maya invites Sam, and he accepts:

    send() { curl -s "127.0.0.1:8080$2" -H "Authorization: Bearer $1" --json "$3"; echo; }
    field() { sed "s/^[^[]*\"$1\":\"\([^\"]*\)\".*/\1/"; }
    join() { curl -s 127.0.0.1:8080/join -d "name=$1" -d "password=a long password" | field token; }

    maya=$(join maya); sam=$(join sam)
    match=/matches/$(send $maya /matches '{"red": ["maya"], "blue": ["sam"]}' | field id)
    send $sam $match/accept '{}'

A throw takes seven choices. Three narrow down its direction, to a whole degree up to 62 either way.
Three more narrow down how far it rolls, from 0.6 m to 13.0 m in steps of 10 cm. The last makes the
ball soft, medium or hard, which only matters in a collision. Each choice or other *press* quotes the
match's current `step`, which then goes up by one. Maya chooses to throw the jack 5 m straight ahead,
and releases it:

    step=0
    for option in 3 3 3 2 4 5 2; do
      send $maya $match/choose "{\"step\": $step, \"option\": $option}"
      step=$((step + 1))
    done
    send $maya $match/release '{"step": 7}'

Each reply is a *visit*, which shows the match as it now stands. Its `description` is a list of
sentences, and the player who's up and their assistant also get a `menu`. Here is part of the last one:

    "description": [
      "It's your turn to throw a ball for red, from box 3.",
      "End 1 of 4. The score is red 0, blue 0.",
      "maya threw the jack (straight ahead, rolling 5.0 m, medium).",
      "The jack (medium) is 4.90 m up the court, 50 cm left of the middle.", …
    ],
    "menu": {
      "step": 8,
      "question": "Which way should the ball go?",
      "options": [
        …, {"number": 3, "label": "12 degrees left to 12 degrees right", "hint": "Toward the jack."}, …
      ],
      "shortcuts": [
        {
          "name": "jack",
          "label": "Roll up to the jack: straight ahead, rolling 5.0 m, soft",
          "hint": "It will hit the jack after 4.91 m."
        }, …
      ],
      "can_go_back": false,
      "can_release": false
    }

A *shortcut* saves the seven choices. For her first ball, Maya takes her last throw again, makes it a
little shorter, and releases it:

    send $maya $match/shortcut '{"step": 8, "name": "last"}'
    send $maya $match/shortcut '{"step": 9, "name": "shorter"}'
    send $maya $match/release '{"step": 10}'

The reply says "It stopped 1.4 cm from the jack.", and Sam is up.

### Requests
A visit also has `id`, `stage`, `players`, `end`, `ends`, `score`, `winner` and `recent_throws`. The
stage is `inviting`, `called_off`, `playing`, `forfeited` or `finished`.

| Request | Body | What it does |
|-|-|-|
| `POST /join`, `POST /login` | `name`, `password` | Returns the `token` that the other requests need. Keep the password, since nothing changes or resets it |
| `POST /logout` | | Ends the session |
| `DELETE /me` | `password` | Deletes your account. However recent the login, a wrong or missing password gets 403 and changes nothing |
| `GET /me/assistant` | | Gives the `name` of your usual assistant, or null |
| `PUT /me/assistant` | `name` | Names your usual assistant, in place of any other. `DELETE` clears it, even if there's none. Both reply as `GET` does |
| `POST /matches` | `red`, `blue`, `ends` | Invites one to three names a side, including yours. There are 1 to 6 ends, or 4 if you don't say |
| `GET /matches` | | Lists yours, newest first. It takes `role` (`player`, `invited` or `assistant`), `limit`, and a page's `next` as `from` |
| `GET /matches/:id` | | Visits a match |
| `POST /matches/:id/accept` | | Accepts an invitation. Play begins when everyone has |
| `POST /matches/:id/leave` | | Declines or leaves. You give up your seat and stop assisting. It can't be undone |
| `PUT /matches/:id/assistant` | `name` | Names your assistant for this match. `DELETE` dismisses them |
| `POST /matches/:id/stop-assisting` | | Stops assisting everyone whom you assist in this match, and replies 204. You keep your own seat or invitation. If you assist nobody, it's 409 `not_assisting` |
| `POST /matches/:id/choose` | `step`, `option` | Picks an option by its number |
| `POST /matches/:id/shortcut` | `step`, `name` | Makes that shortcut's throw the ready one. A name that isn't in the menu gets 400 `no_such_option` |
| `POST /matches/:id/back` | `step` | Takes back the latest choice, shortcut or adjustment that still stands |
| `POST /matches/:id/release` | `step` | Throws |

`step` is the one in the menu that you're answering. An old one is refused and changes nothing, so a
press that's sent twice counts once. If you're the player who's up or their assistant, the refusal is
409 `old_step`. An assistant's release gets that too, and gets 403 `only_the_player` only at the
current step. Anyone else in the match gets 403 `not_your_turn` whatever step they send, as everyone
does once it's over, so that someone who's waiting can't find the current one.

After `old_step` or `not_your_turn`, visit the match again, since the first press may have counted.
`recent_throws` shows whether a throw was made. If the visit has a `menu`, show it and let the player
answer that, and otherwise it isn't their turn. Never send the same press again with a newer step.

To retry another write safely, such as an invitation, send an `idempotency-key` header. If it was
done in the last day, the repeat gets 409 `already_done`, and not the first reply, unless that was an
empty 204. A repeated join is the exception, and gets 409 `taken`, so log in instead. A refusal has an
`error` code and a plain `message`. NOTES.md has the finer rules of play.

### Your usual assistant
If the same person usually assists you, say so once:

    lee=$(join Lee)
    curl -s -X PUT 127.0.0.1:8080/me/assistant -H "Authorization: Bearer $maya" --json '{"name": "lee"}'

The reply is `{"name":"Lee"}`, with the name as they joined. As in a match, a name that nobody has gets
400 `unknown_name`, and your own gets 400 `own_assistant`. A refusal changes nothing.

When you take a seat, by creating a match or accepting an invitation, whoever is then your usual
assistant becomes your assistant in that match, and can do just what any other can. Being your usual
assistant shows them nothing of it before that. A teammate is fine. But if they're named on the other
side, whether or not they've accepted, you start with no assistant there, and may still name anyone.

Naming or dismissing an assistant within a match changes that match alone. Naming or clearing your
usual assistant changes no match in which you've already taken your seat. You start with no usual
assistant, one person may be that for several, and deleting either account clears it.

If your usual assistant stops assisting you in a match, by `stop-assisting` or `leave` and at any
stage, you no longer have one, though you may name them again. They stay in the other matches that
they're already in, and other players keep them. No other request about a match changes anyone's usual
assistant, so dismissing them or leaving clears nothing.

### Shortcuts
A shortcut makes a whole throw ready in one press, and never throws it. Its `label` gives that throw,
and its `hint` says what the throw will do. Every menu has a list of them, in the order below, which
may be empty. Whoever may choose may take one, and it's refused just as a choice is.

While nothing has been chosen, these start a throw:

| Name | The throw | It's offered |
|-|-|-|
| `jack` | Toward the jack, as far as the jack, and soft | Once the jack is in play |
| `knock` | Toward the other side's ball that's nearest the jack, 13.0 m, and hard | If they have a ball in play, and that one isn't beyond 62 degrees |
| `last` | The same as the player's own latest throw | Once they've released one in this match |

Once a throw is ready, by a shortcut or by the seven choices, these adjust it:

| Name | The change | It's offered |
|-|-|-|
| `left`, `right` | One degree | Unless that passes 62 degrees |
| `shorter`, `longer` | 10 cm | Unless that leaves 0.6 m to 13.0 m |
| `softness` | Soft becomes medium, medium becomes hard, and hard becomes soft | Always |

A throw takes 40 of these adjustments at most, not counting any that were taken back. At 40 the list is empty,
and the player can still go back or release. It's also empty partway through the seven choices.

### Names
Joining, logging in and inviting all ignore spaces, tabs and line breaks at either end of a name. When
you join, what's left mustn't be empty, or longer than 64 bytes of UTF-8, which is 64 letters from A
to Z and fewer in other scripts. Nor may it have a slash, a control character such as a tab, any space
but the ordinary one, or a character that can't be seen, as some emoji do. Joiners are fine inside
Persian and Indic words. The replacement character, U+FFFD, can't be the whole name.

The descriptions repeat a name as it is, so joining also refuses one that:
- is "you", "your", "red", "blue" or "a former player", in any mix of capitals;
- has any of these six marks: `.` `,` `:` `;` `!` `?`
- or has both a letter from A to Z, in either case, and a Greek or Cyrillic character (U+0370 to
  U+052F).

Each of these gets 400 `bad_name`, with a message that says what to change. A member who joined
before these rules keeps their name, and the descriptions still repeat it.

The rules don't stop every name that could mislead. "you and sam" and "red 1" can join, and so can
"rnaya" beside "maya", or a look-alike that's all Cyrillic. "O’Neil", with a curly apostrophe, and
"O'Neil" are different members.

## How it's checked

### Proved
`stet prove` shows that these hold for every input. The proofs trust the server library to store what
it's given, and don't rule out a request that crashes or never ends.

Of the game's own code:
- Only the player who's up and their assistant can choose, take a shortcut or go back. Only the player
  can release, and that rolls the prepared throw from their box.
- A press counts only at the current step, and one that's refused changes nothing. A menu offers just
  the presses that would be accepted.
- A shortcut never throws, and an adjustment changes one thing by one notch. Going back exactly undoes
  a choice or a shortcut.
- The side that lies farther away throws next, and a side with no balls is skipped.
- Each end is scored once, with a point for each ball that's closer than the opponent's nearest. The
  winner of a finished match has more points.
- If the balls lie past the throwing line and don't overlap, a roll leaves none overlapping. The
  distance between two that don't overlap is right to the millimetre.
- Stopping assisting changes nobody's seat, throw, turn or score.
- An outsider who names a match is refused as if it didn't exist, and a list holds only matches that
  the caller is in. To anyone but the player who's up and their assistant, a prepared throw makes no
  difference to a visit, a list's entry or how a press is refused. This covers the requests that
  src/privacy.stet lists.

Of every route, including any that's added later:
- An outsider can't change a match, and one that has begun can't be called off.
- Nobody else can take your seat, accept for you, remove you, or name your assistant or your usual one.
- Only the player who's up or their assistant can change a prepared throw, and it never passes to
  another player. The court and the score change only when the player who's up releases it.
- You start a match with no assistant but your usual one, and never with an opponent.
- Someone who stops assisting you is then not your usual assistant. No other change to a usual
  assistant is saved along with a change to a match.
- Nobody joins with a password until their name has passed the check on names, and deleting an account
  always tells the server library to ask for the password.

The compiler also checks that the game's code can't read a clock or a random number, so time can't
affect a throw.

### Only tested
`stet test --scripts` tries these on examples and generated inputs.
- **The roll.** The tests check where the balls stop, where the lines are, that a blow passes through
  touching balls, and that no court in a match has an overlap.
- **The words.** They check that descriptions, labels and hints are true of the court and the throw.
- **The finer rules of play.** They check which teammate is due, who throws the first ball, which
  invitations are valid, and the throws that `jack`, `knock` and `last` make.
- **The routes.** They check that each passes on the right caller and inputs, such as your usual
  assistant, and saves the result, and that a list leaves out none of your matches.
- **The replies as they're sent.** They check that the JSON, a list's pages and a repeated
  `idempotency-key` give away nothing that's hidden. Nothing checks what a reply's timing gives away.
- **Accounts.** They check which names can join, finding a member by name, logging in, that a wrong
  password deletes nothing, and that a deleted account is taken out of everything.
- **Stored data.** They check that changes survive crashes and races, that older data still opens, and
  the limit on a member's matches, which the server enforces at every save.
