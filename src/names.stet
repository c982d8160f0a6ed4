// Says what makes a good name for an object, how it's printed, and which names are the same.
import unicode { is_default_ignorable }

pub table Problem | message: Str {
  unseen_name     | "a name needs something visible in it"
  control_in_name | "a name can't have a control character in it, such as an escape"
  stray_hash      | "a # in a name needs a digit straight after it, and a comment needs its own line"
  extra_text      | "a line holds just one object, and a comment needs a line of its own"
}

// Returns a good name's spelling.
pub fn parse(typed: Str) -> Text {
  visible = key(typed)
  if visible.is_empty() { fail Problem.unseen_name }
  if has_control(typed) { fail Problem.control_in_name }
  if not visible.split('#').list()[1..].all(begins_with_digit) { fail Problem.stray_hash }
  spelling(typed)
}

fn has_control(name: Str) -> Bool {
  name.char_list().any(char => unicode.category(char) is :control and not char.is_space())
}

fn begins_with_digit(text: Str) -> Bool {
  text.char_list().first() is some(first) and unicode.is_digit(first)
}

// A name may have colons, but not one that a point follows, or it would swallow measurements. This
// is checked before the measurements are read, whereas `parse` comes after them.
pub fn check_colons(typed: Str) {
  if typed.split(':').list()[1..].any(begins_with_point) { fail Problem.extra_text }
}

// Says whether the text starts as a point does, with a number and a comma that no space follows.
fn begins_with_point(text: Str) -> Bool {
  (x, some(y)) = (text.words().first() else "").cut(',') else return false
  x.to_float() is not none and not y.is_empty()
}

// Returns the name as it's printed, with one plain space between its words. Invisible marks within
// a word stay, since some shape Persian letters or emoji, except those that change the direction.
fn spelling(name: Str) -> Text {
  var printed = ""
  for char in name.chars {
    if char.is_unsafe_to_print() and is_default_ignorable(char) { continue }

    // The tally's table can't print the few private characters that Stet uses for broken text.
    is_reserved = char.is_unsafe_to_print() and unicode.category(char) is :private_use
    printed.push_char(if is_reserved { '\u{fffd}' } else { char })
  }

  unicode.words(printed).filter(word => not visible_part(word).is_empty()).join(" ")
}

fn visible_part(text: Str) -> Text { unicode.split_where(text, is_default_ignorable).join("") }

// Two names are the same if they have the same key. It's empty if the name has nothing visible.
pub fn key(name: Str) -> Text { unicode.nfc(visible_part(spelling(name))) }

test spelling {
  "\u{a0}Town \u{200b}\thall\u{200e} " => "Town hall"
  "\u{202b}בית 12\u{202c}"             => "בית 12"
  "Cafe\u{301}"                        => "Cafe\u{301}"
  "Auf\u{200c}lage ⚡\u{fe0f}"         => "Auf\u{200c}lage ⚡\u{fe0f}"
}
