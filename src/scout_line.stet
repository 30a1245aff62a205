// One line of a scout's file: what kind it is, and whether other lines were run into it.
import ./court { Mark }
import ./tournament { Fixture, Kind, Slot, Source }

// What's wrong with a line, in words for the scout.
pub data Mistake { message: Text }

// A line that's only a comment is blank. A heading has the words that follow its keyword.
pub type LineKind =
  | blank
  | rally
  | team_heading(Str)
  | match_heading(Str)
  | set_heading(Str)
  | near_heading(Str)
  | unknown(first_word: Str)

pub type Line {
  pub readonly file: Str,
  pub readonly number: Size,
  pub readonly text: Str,
  pub readonly content: Str,
  comment: Str?,
  pub readonly kind: LineKind,
}
  claim @content == @text.cut('#').0.trim()
  claim @kind.suits(@content)

pub fn Line.new(file: Str, number: Size, text: Str) -> Line {
  claim result.file == file and result.number == number and result.text == text

  (before_comment, comment) = text.cut('#')
  content = before_comment.trim()
  Line { file, number, text, content, comment, kind: kind_of(content) }
}

pub fn Line.source(self) -> Source { Source { file: @file, line_number: @number, text: @text } }

spec fn LineKind.suits(self, content: Str) -> Bool {
  (self is :blank) == content.is_empty()
    and (self is :rally) == (content.get(0) is some('0'..='9'))
    and (self is :blank | :rally | :unknown(_)
      or first_word(content).0.lower_ascii() is "team" | "match" | "set" | "near")
}

fn kind_of(content: Str) -> LineKind {
  claim result.suits(content)

  if content.is_empty() { return :blank }
  if content[0].is_digit() { return :rally }
  (word, rest) = first_word(content)
  match word.lower_ascii() {
    "team" => :team_heading(rest)
    "match" => :match_heading(rest)
    "set" => :set_heading(rest)
    "near" => :near_heading(rest)
    else => :unknown(word)
  }
}

// Returns the first word, and what follows it without the space between them.
pub fn first_word(text: Str) -> (Str, Str) {
  trimmed = text.trim()
  word = trimmed.words().first() else return ("", "")
  (word, trimmed.trim_prefix(word).trim())
}

pub fn parse_number(digits: Str) -> Size? { Size.of(try digits.parse_digits(10)) }

pub fn parse_team(code: Str, fixture: Fixture) -> Slot {
  fixture.slot_of(code.upper_ascii()) else fail Mistake {
    message: "expected {fixture.first} or {fixture.second}, but found \"{code}\"",
  }
}

// The signs that several lines were run together into one.
pub table RunTogether | message: Str {
  odd_break           | "there's an odd line break in this line. End each line with LF or CR LF"
  rally_in_heading    | "there's a rally in this heading. Give each heading and rally a line of its own"
  rally_in_comment    | "there's a rally in the comment. Give it a line of its own"
}

// An editor may show these as the end of a line.
const odd_breaks: [Str; 6] = ["\r", "\x0b", "\x0c", "\u{85}", "\u{2028}", "\u{2029}"]

// A name, a title or a comment takes the rest of its line, so a rally that was run into one would
// vanish. A line that's only a comment may hold a rally, since that's how one is struck out.
pub fn Line.run_together(self) -> RunTogether? {
  claim if result is none { not @text.trim().has('\r') }

  trimmed = @text.trim()
  if odd_breaks.any(odd => trimmed.contains(odd)) { return :odd_break }
  if @kind is :team_heading(rest) | :match_heading(rest) and has_end_of_rally(rest) {
    return :rally_in_heading
  }

  if @kind is not :blank and @comment is some(comment) and has_end_of_rally(comment) {
    return :rally_in_comment
  }

  none
}

// Looks anywhere in the text for a last touch and its arrow, as in "sl b5 >".
fn has_end_of_rally(text: Str) -> Bool {
  pieces = text.split('>').list()
  pieces[..pieces.size - 1].any(piece => {
    [.., code, place] = piece.words().list() else return false
    Kind.from_code(code) is not none and Mark.parse(place) is not none
  })
}
