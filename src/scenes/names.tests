// Which names can join, and what a refusal says.
import server/account
import server/scenarios { as_user, kill, start, stored_rows }
import ../helpers { straight, wild }
import ../main { with_older_build, with_server }
import ./requests {
  at_step, invite, is_refused, join, log_in, make, name_assistant, name_in, name_usual, post_join,
  post_login, prepare, sides, usual_of,
}

// --- Examples ---

// The message with which joining refuses this name.
fn complaint_about(name: Str) -> Text {
  reply = post_join(name)
  expect is_refused(reply, 400, "bad_name")
  reply.text_at("message")
}

test "ordinary names can join, in any script" with scenarios {
  with_server(() => {
    for name in ["José", "李明", "Мария", "Mary Ann", "O'Neil", "Young", "Fred"] {
      joined = post_join(name)
      expect joined.status() == 200 and joined.text_at("name") == name
      expect as_user("newcomer").with_login(joined).get("/matches").status() == 200
      expect post_login(name).status() == 200
    }
  })
}

test "nobody can join under a name that would make a description lie" with scenarios {
  with_server(() => {
    for name in ["You", "BLUE", "A former player", "x. Red has won. It", "ann, bo", "m\u{430}ya"] {
      expect is_refused(post_join(name), 400, "bad_name")
      expect post_login(name).status() == 401
    }
  })
}

test "joining ignores spaces at either end of a name" with scenarios {
  with_server(() => {
    joined = post_join("Zed ")
    expect joined.status() == 200 and joined.text_at("name") == "Zed"
    for name in ["Zed", "Zed "] { expect post_login(name).status() == 200 }

    expect is_refused(post_join(" zed"), 409, "taken")
    expect complaint_about("you ") == complaint_about("you")
  })
}

test "joining says if a name is empty, is too long or has a character that isn't allowed"
    with scenarios {
  with_server(() => {
    expect complaint_about("  ").contains("empty")
    expect complaint_about("Z".repeat(65)).contains("too long")
    for name in ["Z\ted", "\u{FFFD}"] {
      expect complaint_about(name).contains("a character that isn't allowed")
    }

    expect post_join("Z".repeat(64)).status() == 200
  })
}

test "a curly apostrophe makes a different name from a straight one" with scenarios {
  with_server(() => {
    (maya, _) = (join("maya"), join("O'Neil"))
    expect is_refused(name_usual(maya, "O’Neil"), 400, "unknown_name")
    expect post_join("O’Neil").status() == 200
    expect name_in(name_usual(maya, "O’Neil")) == "O’Neil"
  })
}

// The server library takes such a name for an email address that nobody has confirmed.
test "a member with an @ in their name can host, be invited and assist" with scenarios {
  name = each("M@ry", "\u{370}@")
  with_server(() => {
    ann = join("ann")
    member = join(name)
    expect member.post("/matches", sides([name], ["ann"])).status() == 201
    path = invite(ann, ["ann"], [name])
    expect member.post("{path}/accept", "").text_at("stage") == "playing"
    expect name_assistant(ann, path, name).text_at("players.0.assistant") == name
    expect name_in(name_usual(ann, name)) == name and usual_of(ann) == name
  })
}

test "a member who already has a name that's now refused can log in, play and assist"
    with scenarios {
  name = each("j.smith", "jo@example.com", "You", "m\u{430}ya")
  with_older_build(() => {
    expect post_join(name).status() == 200
    kill()
    start(["ANY_NAME=no"])
    expect is_refused(post_join(name), 400, "bad_name")

    member = log_in(name)
    ann = join("ann")
    path = invite(ann, ["ann"], [name])
    expect member.post("{path}/accept", "").text_at("players.1.name") == name
    expect name_assistant(ann, path, name).status() == 200
    expect ann.post("{path}/release", at_step(prepare(member, path, wild))).status() == 200
    expect make(member, path, straight()).int_at("recent_throws.size") == 2
  })
}

// --- Generated names that could mislead a listener ---

type Position = Int where 0 <= it < 52

type GreekOrCyrillic = u32 where 0x370 <= it <= 0x52F

type NamePart =
  | latin(Position)
  | greek_or_cyrillic(GreekOrCyrillic)
  | mark(Position)
  | other(Position)

fn NamePart.spelling(self) -> Text {
  pick = match self {
    :greek_or_cyrillic(code) => return "{Char.of(code) else panic("it's a character")}"
    :latin(at) => ("abcdefghijklmnopqrstuvwxyzABCDEFGHIJKLMNOPQRSTUVWXYZ", at)
    :mark(at) => (".,:;!?", at)
    :other(at) => ("é李7'-@[`\{\u{36F}\u{531}", at)
  }

  chars = pick.0.char_list()
  "{chars[pick.1 % chars.size]}"
}

// Joins under this name, and returns false if it's refused. Once it's in, the name mustn't add a
// pause to what an opponent hears, or make them think that it's they who are awaited.
fn can_join(name: Str) -> Bool {
  joined = post_join(name)
  if is_refused(joined, 400, "bad_name") {
    expect stored_rows("kit_people").is_empty()
    return false
  }

  (host, guest) = (join("the-host"), as_user("guest").with_login(joined))
  path = invite(host, ["the-host"], [name])
  heard = host.get(path).text_at("description.0")
  expect heard.char_list().filter(char => char is '.' | ',' | ':' | ';' | '!' | '?') == ['.']
  expect heard.lower_ascii() != guest.get(path).text_at("description.0").lower_ascii()
  true
}

// No word that the descriptions use in place of a name has two characters, or five.
test "a name can join unless it has a mark or mixes alphabets" (
  drawn: [NamePart; 5],
  is_short: Bool,
) with scenarios {
  parts = drawn.first_items(if is_short { 2 } else { 5 })
  name = parts.map(part => part.spelling()).join("")
  is_mixed =
    parts.any(part => part is :latin(_)) and parts.any(part => part is :greek_or_cyrillic(_))
  is_clear =
    account.is_visible_name(name) and not is_mixed and not parts.any(part => part is :mark(_))
  with_server(() => { expect can_join(name) == is_clear })
}

test "a word that the descriptions use in place of a name can only be part of one" (
  capitals: [Bool; 15],
) with scenarios {
  var word = ""
  for at, letter in each("you", "your", "red", "blue", "a former player").bytes {
    word.push(if capitals[at] { letter.upper_ascii() } else { letter })
  }

  with_server(() => { expect not can_join(word) and can_join("{word} 2") })
}

// --- Generated slips of typing ---

// What people may type, beyond the marks and alphabets above. An emoji's heart ends in a selector
// that can't be seen.
table Typed        | text: Str                         | is_allowed: Bool {
  letter           | "Z"                               | true
  accented         | "é"                               | true
  at_sign          | "@"                               | true
  long_word        | "ZZZZZZZZZZZZZZZZZZZZZZZZZZZZZZZ" | true
  long_in_bytes    | "李李李李李李李李李李"            | true
  space            | " "                               | true
  tab              | "\t"                              | false
  line_break       | "\n"                              | false
  no_break_space   | "\u{A0}"                          | false
  zero_width_space | "\u{200B}"                        | false
  heart            | "\u{2764}\u{FE0F}"                | false
  slash            | "/"                               | false
}

test "whatever is typed, it joins as logging in reads it, or the refusal says what to change" (
  typed: List<Typed>,
) with scenarios {
  // Logging in ignores these at either end.
  shows = typed.map(key => key is not (:space | :tab | :line_break))
  kept = typed[(shows.find(true) else 0)..(shows.find_last_where(it => it) else -1) + 1]
  (sent, name) = (typed.map(key => key.text).join(""), kept.map(key => key.text).join(""))

  var faults = List<Text>()
  if kept.is_empty() { faults.push("empty") }
  if name.size > 64 { faults.push("too long") }
  if kept.any(key => not key.is_allowed) { faults.push("a character that isn't allowed") }

  with_server(() => {
    if faults.is_empty() {
      joined = post_join(sent)
      expect joined.status() == 200 and joined.text_at("name") == name
      expect post_login(sent).text_at("name") == name
    } else {
      complaint = complaint_about(sent)
      expect faults.any(fault => complaint.contains(fault))
    }
  })
}
