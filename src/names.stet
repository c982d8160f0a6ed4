// Says how an object's name is printed, and which names are the same.
import unicode { is_default_ignorable }

// Returns the name as it's printed, with one plain space between its words. Invisible marks within
// a word stay, since some shape Persian letters or emoji, except those that change the direction.
pub fn spelling(name: Str) -> Text {
  var printed = ""
  for char in name.chars {
    if char.is_unsafe_to_print() and is_default_ignorable(char) { continue }

    // The tally's table can't print the few private characters that Stet uses for broken text.
    is_reserved = char.is_unsafe_to_print() and unicode.category(char) is :private_use
    printed.push_char(if is_reserved { '\u{fffd}' } else { char })
  }

  unicode.words(printed).filter(word => not visible_part(word).is_empty()).join(" ")
}

fn visible_part(text: Str) -> Text { unicode.split_where(text, is_default_ignorable).join("") }

// Two names are the same if they have the same key. It's empty if the name has nothing visible.
pub fn key(name: Str) -> Text { unicode.nfc(visible_part(spelling(name))) }

pub fn has_control(name: Str) -> Bool {
  name.char_list().any(char => unicode.category(char) is :control and not char.is_space())
}

test spelling {
  "\u{a0}Town \u{200b}\thall\u{200e} " => "Town hall"
  "\u{202b}בית 12\u{202c}"             => "בית 12"
  "Cafe\u{301}"                        => "Cafe\u{301}"
  "Auf\u{200c}lage ⚡\u{fe0f}"         => "Auf\u{200c}lage ⚡\u{fe0f}"
}
