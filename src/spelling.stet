// Which names are the same to a person who reads them, however they were typed or pasted.
import unicode

// Names with the same key are the same course, or the same school. So a slip in typing one can't
// hide a repeat, or split a school's requests. File ids have no key, since they have to match
// exactly.
pub fn name_key(name: Str) -> Text {
  seen = look(name)
  if seen.is_ascii() { return seen.lower_ascii() }

  // Turkish pairs İ with i and I with ı, so all four have to be one letter.
  unicode.name_key(seen).replace("i\u{307}", "i").replace("ı", "i")
}

// The name's visible characters, each in its plainest form.
pub fn look(name: Str) -> Text {
  if is_plain(name) { return without_spaces(name) }

  var visible = ""
  for c in name.chars {
    if not is_invisible(c) { visible.push_char(plain_punctuation(c)) }
  }

  without_spaces(unicode.nfkc(visible))
}

pub fn has_letter_or_digit(name: Str) -> Bool {
  if is_plain(name) {
    return name.bytes.any(byte => byte.is_letter() or byte.is_digit())
  }

  look(name).chars.any(c => unicode.is_letter(c) or unicode.is_digit(c))
}

pub fn has_invisible(name: Str) -> Bool {
  not is_plain(name) and name.chars.any(c => is_invisible(c))
}

// Most names are plain, which saves looking up each character on every row.
fn is_plain(name: Str) -> Bool { name.bytes.all(byte => plain_bytes[byte]) }

// Whether each byte is a plain character. With an AsciiSet, a whole run takes 4% longer.
const plain_bytes: List<Bool> = List.filled_by(256, byte => is_plain_char(Char(u8(byte))))

// Printable ASCII, apart from the quotes that `look` would change.
fn is_plain_char(c: Char) -> Bool { c is ' '..='~' and plain_punctuation(c) == c }

// U+2800 is the blank in Braille, which Unicode counts as a symbol.
fn is_invisible(c: Char) -> Bool {
  unicode.is_default_ignorable(c)
    or c == '\u{2800}'
    or (unicode.category(c) is :control and not c.is_space())
}

// Word processors and phones swap these in as people type.
fn plain_punctuation(c: Char) -> Char {
  if is_quote(c) { return '\'' }
  if c == '−' or unicode.category(c) is :dash_punctuation { '-' } else { c }
}

fn is_quote(c: Char) -> Bool {
  match c {
    // Unicode's quotation marks.
    '"' | '\'' | '«' | '»' | '\u{2018}'..='\u{201f}' | '‹' | '›' | '\u{2e42}' => true
    '\u{300c}'..='\u{300f}' | '\u{301d}'..='\u{301f}' | '\u{fe41}'..='\u{fe44}' => true
    '\u{ff02}' | '\u{ff07}' | '\u{ff62}' | '\u{ff63}' => true
    // 《》 and 〈〉, in all their forms.
    '\u{3008}'..='\u{300b}' | '\u{2329}' | '\u{232a}' | '\u{fe3d}'..='\u{fe40}' => true
    // Accents and primes that are typed in place of a quote.
    'ʼ' | '´' | '`' | '′' | '\u{2033}' => true
    else => false
  }
}

// One space stays between digits, since "Algebra 1 2" isn't "Algebra 12".
fn without_spaces(name: Str) -> Text {
  var joined = "", follows_digit = false, follows_space = false
  for c in name.chars {
    if not c.is_space() {
      is_digit = unicode.is_digit(c)
      if follows_digit and follows_space and is_digit { joined.push(' ') }
      joined.push_char(c)
      follows_digit = is_digit
    }

    follows_space = c.is_space()
  }

  joined
}
