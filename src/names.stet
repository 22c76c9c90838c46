// The words that people choose: the names of parts, schools, languages and pupils.
import unicode

const max_name_size = 64

// A name may be in any script. It can't hold what the protocol separates names with, or anything
// that could disturb the screen of whoever is shown it.
pub type Name = Text where is_name(it)

fn is_name(text: Str) -> Bool {
  1 <= text.size <= max_name_size
    and text.chars.all(c => not (c.is_space() or c.is_unsafe_to_print() or c is ',' | ':'))
}

// Ignores case, and how an accent was typed.
pub fn are_same(a: Str, b: Str) -> Bool { unicode.name_key(a) == unicode.name_key(b) }

pub fn has_repeat(names: [Name]) -> Bool {
  claim result == any j, name in names {
    any i in 0..j { unicode.name_key(names[i]) == unicode.name_key(name) }
  }

  Set.of(names.map(name => unicode.name_key(name))).size < names.size
}

pub fn overlap(these: [Name], those: [Name]) -> Bool {
  claim result == any a in these {
    any b in those { unicode.name_key(a) == unicode.name_key(b) }
  }

  keys = Set.of(these.map(name => unicode.name_key(name)))
  those.any(name => keys.has(unicode.name_key(name)))
}

expect ["Zoë", "李明", "O'Neil", "x".repeat(64)].all(word => is_name(word))
expect not ["", "a,b", "a:b", "a\rb", "a\u{202e}b", "x".repeat(65)].any(word => is_name(word))
expect not ["\t", "\u{200e}", "\u{200f}", "\u{61c}"].any(it => is_name("a{it}b"))
expect are_same("ZOË", "zoe\u{308}") and not are_same("Zoe", "Zoë")
