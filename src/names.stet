// The rules for a new member's name, which the descriptions repeat as it is. They apply only to
// joining, so that nobody who already has such a name is locked out.
import server/account

pub table Fault   | message: Literal {
  reserved_word   | "A name can't be you, your, red, blue or a former player. Choose another, or add to it."
  punctuation     | "Take any full stop, comma, colon, semicolon, exclamation mark or question mark out of the name."
  mixed_alphabets | "A name can't mix the letters A to Z with Greek or Cyrillic. Use just one or the other."
  empty           | "The name is empty. Type one that isn't only spaces."
  too_long        | "The name is too long. It can have 64 letters from A to Z, and fewer if they have accents or are in another script."
  bad_character   | "The name has a character that isn't allowed. Take out any slash, tab, emoji, unusual space or mark that can't be seen."
}

// The descriptions use these where a name could stand.
const reserved_words: List<Text> = ["you", "your", "red", "blue", "a former player"]

pub fn fault_in(name: Str) -> Fault? {
  if reserved_words.any(word => name.equals_no_case_ascii(word)) { return :reserved_word }
  if name.chars.any(char => char is '.' | ',' | ':' | ';' | '!' | '?') { return :punctuation }

  has_latin = name.chars.any(char => char is 'a'..='z' | 'A'..='Z')
  has_greek_or_cyrillic = name.chars.any(char => char is '\u{370}'..='\u{52F}')
  if has_latin and has_greek_or_cyrillic { return :mixed_alphabets }

  // The server library refuses these too, but doesn't say why.
  if name.is_empty() { return :empty }
  if name.size > 64 { return :too_long }
  if name.has('/') or not account.is_visible_name(name) { return :bad_character }
  if name == "\u{FFFD}" { :bad_character } else { none }  // It stands for one that was lost.
}

test fault_in {
  "yOuR"         => :reserved_word
  "Red Rum"      => none
  "j.smith"      => :punctuation
  "Мария!"       => :punctuation
  "a\u{36F}"     => none
  "a\u{370}"     => :mixed_alphabets
  "\u{52F} Z"    => :mixed_alphabets
  "\u{530} Z"    => none
  "Мария 2"      => none
  ""             => :empty
  "é".repeat(32) => none
  "é".repeat(33) => :too_long
  "AC/DC"        => :bad_character
  "a\u{200D}b"   => :bad_character
  "क्\u{200D}ष"   => none
}
