# Boccia at Your Pace

An HTTP service for correspondence boccia. A throw is seven untimed choices from short lists, so
playing well never depends on a steady hand. An assistant may make the choices, but only the player
can release the ball. The service rolls it, measures the court, and describes it in plain words.

## Running it

    stet build
    tmp/main

It listens on 127.0.0.1:8080 and keeps its data in data/. `HOST`, `PORT` and `DATA` change those,
and `HOSTS` lists the names that it answers to.

## Playing

Two people join, and Maya invites Sam:

    send() { curl -s "127.0.0.1:8080$2" -H "Authorization: Bearer $1" --json "$3"; echo; }
    field() { sed "s/^[^[]*\"$1\":\"\([^\"]*\)\".*/\1/"; }
    join() { curl -s 127.0.0.1:8080/join -d "name=$1" -d "password=a long password" | field token; }

    maya=$(join maya); sam=$(join sam)
    match=/matches/$(send $maya /matches '{"red": ["maya"], "blue": ["sam"]}' | field id)
    send $sam $match/accept '{}'

Maya narrows down the jack's direction, strength and softness, and releases it:

    step=0
    for option in 3 3 3 2 4 5 2; do
      send $maya $match/choose "{\"step\": $step, \"option\": $option}"
      step=$((step + 1))
    done
    send $maya $match/release '{"step": 7}'

Each reply is a *visit*. Its `description` is a list of sentences, and the player who's up and their
assistant also get a `menu`. Here is part of the last one:

    "description": [
      "It's your turn to throw a ball for red, from box 3.",
      "End 1 of 4. The score is red 0, blue 0.",
      "maya threw the jack (straight ahead, rolling 5.0 m, medium).",
      "The jack (medium) is 4.90 m up the court, 50 cm left of the middle.", …
    ],
    "menu": {
      "step": 8,
      "question": "Which way should the ball go?",
      "options": [
        …, {"number": 3, "label": "12 degrees left to 12 degrees right", "hint": "Toward the jack."}, …
      ],
      "can_go_back": false,
      "can_release": false
    }

A visit also has `id`, `stage`, `players`, `end`, `ends`, `score`, `winner` and `recent_throws`. The
stage is `inviting`, `called_off`, `playing`, `forfeited` or `finished`.

| Request | Body | What it does |
|-|-|-|
| `POST /join`, `POST /login` | `name`, `password` | Returns the `token` that the other requests need |
| `POST /logout` | | Ends the session |
| `DELETE /me` | `password` | Deletes your account |
| `POST /matches` | `red`, `blue`, `ends` | Invites one to three names a side, including yours. There are 1 to 6 ends, or 4 if you don't say |
| `GET /matches` | | Lists yours, newest first. It takes `role` (`player`, `invited` or `assistant`), `limit`, and a page's `next` as `from` |
| `GET /matches/:id` | | Visits a match |
| `POST /matches/:id/accept` | | Accepts an invitation. Play begins when everyone has |
| `POST /matches/:id/leave` | | Declines, leaves or stops assisting. It can't be undone |
| `PUT /matches/:id/assistant` | `name` | Names your assistant for this match. `DELETE` dismisses them |
| `POST /matches/:id/choose` | `step`, `option` | Picks an option by its number |
| `POST /matches/:id/back` | `step` | Takes back the last choice |
| `POST /matches/:id/release` | `step` | Throws |

`step` is the one in the menu that you're answering. An old one gets 409 and changes nothing, so a
press that's sent twice counts once. A refusal has an `error` code and a plain `message`. NOTES.md
has the finer rules of play.

## How it's checked

**Proved:**
- A release succeeds exactly when the player who's up asks for it, at the current step, with every
  choice made. What's rolled is the throw that was prepared. One person is up at a time, and they
  hold a player's seat on the side whose turn it is.
- Any change to the prepared throw or the court moves the step on, and choosing, going back and
  releasing all need the current step. Going back exactly undoes a choice.
- The side that lies farther away throws next, a side with no balls is skipped, and a throw uses up
  one of the throwing side's balls.
- A court is worth one point for each ball that's closer than the opponent's nearest, by distances
  that are right to the millimetre. Only the side that lies closer scores.
- No route can change a match for an outsider, change its court or score for anyone but the player
  who's up, or delete it while another player is in it. These are also checked at every save.

**Checked by the compiler:** the game's code can't read a clock or a random number, so time can't
affect a throw.

**Only tested:** the rolling and the collisions, that balls never overlap, that each option means
what its label says, the descriptions and hints, the order of teammates, that an assistant helps only
their own player, that the score adds up the right courts, that outsiders see nothing, and that
throws survive crashes and races. The limit on a member's matches is checked at every save.
