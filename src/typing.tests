// Names as different people and programs would type them. None of this calls the program's code.

// What a reader sees, and some ways to type it. The first is the plainest.
table Glyph | forms: Str {
  a         | "a|ａ"
  accented  | "é|e\u{301}"
  i         | "i|ｉ|ⅰ"
  one       | "1|１"
  two       | "2|２"
  dash      | "-|\u{2010}|\u{2011}|\u{2013}|\u{2014}|\u{2212}|－"
  quote     | "'|\u{2019}|\u{2018}|\u{2bc}|\u{b4}|`|\u{2032}|\"|“|”|„|\u{2033}|«|›|‚|「|》|\u{ff02}"
  plus      | "+|＋"
  point     | ".|．"
}

const spaces: List<Text> = ["", " ", "  ", "\t", "\n", "\u{a0}", "\u{202f}", "\u{3000}"]

const unseen: List<Text> = [
  "",
  "\u{200b}",
  "\u{ad}",
  "\u{feff}",
  "\u{0}",
  "\u{1a}",
  "\u{7f}",
  "\u{9d}",
  "\u{2800}",
]

// One glyph, the form that it's typed in, and what slipped in before it.
data Stroke { glyph: Glyph, form: u8, space: u8, unseen: u8, is_capital: Bool }
type Strokes = List<Stroke> where it.size <= 6

// Every name starts with an x, so that it has a letter.
pub data Name { strokes: Strokes }

pub fn Name.plain(self) -> Text { "x" + @strokes.map(stroke => stroke.glyph.typed(0)).join("") }

// The same name to a reader. A space between digits would make another number, so none goes there.
pub fn Name.retyped(self, may_change_case: Bool) -> Text {
  var text = "x", follows_digit = false
  for stroke in @strokes {
    is_digit = stroke.glyph is :one | :two
    if not (follows_digit and is_digit) { text.add(spaces[stroke.space % spaces.size]) }
    text.add(unseen[stroke.unseen % unseen.size])
    text.add(match stroke.glyph {
      :a if may_change_case and stroke.is_capital => "A"
      :accented if may_change_case and stroke.is_capital => "É"
      :i if may_change_case and stroke.is_capital => if stroke.form % 2 == 0 { "İ" } else { "Ⅰ" }
      else => stroke.glyph.typed(stroke.form)
    })

    follows_digit = is_digit
  }

  text
}

fn Glyph.typed(self, form: u8) -> Text {
  forms = @forms.split('|').list()
  forms[form % forms.size]
}

pub fn as_cell(name: Str) -> Text { "\"{name.replace("\"", "\"\"")}\"" }
