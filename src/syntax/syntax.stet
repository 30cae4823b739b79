// What rule files and traces have in common: numbered lines, comments, words and quoted texts.
pub module

part lemmas

import scan { Scanner }

// Why a file was refused.
pub data Mistake { line: Int, message: Text }

// A line that's neither blank nor a comment. Numbers start at 1, and count the other lines too.
pub data Line { number: Int, text: Str }

// A name or a value. Quotes keep it from being read as a keyword or a number.
pub data Word { text: Text, is_quoted: Bool }

// Whether a file's last line has to end with an LF, to show that it wasn't cut short.
pub type LastEnding = required | optional

// Reads the words of one line.
pub type Reader { line_number: Int, scanner: Scanner }

const byte_order_mark: [u8] = [0xef, 0xbb, 0xbf]
const not_utf8 = "this line isn't UTF-8"
const cut_short = "this line may be cut short. If it's whole, it needs a line ending"
const hidden_line = "this comment runs into another line. A line has to end with LF or CR LF"

pub fn lines(file: [u8], last_ending: LastEnding) -> List<Line> fails Mistake {
  spec all = all_lines(file)
  claim fails == any at in 0..all.size { is_unreadable(all, at, last_ending) }
  claim if fails mistake {
    1 <= mistake.line <= all.size
      and is_unreadable(all, mistake.line - 1, last_ending)
      and every earlier in 0..mistake.line - 1 { not is_unreadable(all, earlier, last_ending) }
  }

  // They're exactly the lines that say something, each once, in order and under its own number.
  claim if succeeds {
    every line in result { is_line_of(all, line) }
  }

  claim if succeeds {
    every at, bytes in all {
      if says_something(bytes) {
        any line in result { line.number == at + 1 }
      }
    }
  }

  claim if succeeds {
    every later in 1..result.size { result[later - 1].number < result[later].number }
  }

  contents = file.strip_prefix(byte_order_mark) else file
  last_number = contents.split('\n').count()
  var found = List<Line>(), number = 0
  for bytes in contents.split('\n') {
    invariant 0 <= number <= all.size and _rest.remaining() == all[number..]
    invariant every line in found { line.number <= number and is_line_of(all, line) }
    invariant every at in 0..number { not is_unreadable(all, at, last_ending) }
    invariant every at in 0..number {
      if says_something(all[at]) {
        any line in found { line.number == at + 1 }
      }
    }

    invariant every later in 1..found.size { found[later - 1].number < found[later].number }

    number += 1
    is_unended = last_ending is :required and number == last_number

    // A cut can fall inside a character.
    text = bytes.utf8()
      else fail Mistake { line: number, message: if is_unended { cut_short } else { not_utf8 } }

    // This comes before the ending, since an editor may show a last line of NULs as empty.
    if text.chars.first_where(is_stray_control) is some(stray) {
      code = Int(stray).hex(4).upper_ascii()
      fail Mistake { line: number, message: "this line has the control character U+{code}" }
    }

    if is_unended and (number == 1 or not text.is_blank()) {
      fail Mistake { line: number, message: cut_short }
    }

    (before_comment, comment) = text.cut('#')
    if not before_comment.is_blank() {
      found.push(Line { number, text })
    } else if hides_a_line(comment else "") {
      fail Mistake { line: number, message: hidden_line }
    }
  }

  found
}

pub fn Line.mistake(self, message: Str) -> Mistake { Mistake { line: @number, message } }

pub fn Line.reader(self) -> Reader { Reader { line_number: @number, scanner: scan.new(@text) } }

pub fn Word.is_keyword(self, keyword: Str) -> Bool {
  not @is_quoted and @text.equals_no_case_ascii(keyword)
}

// Skips spaces, and returns whether there's nothing left but a comment.
pub fn Reader.is_done(edit self) -> Bool fails Mistake {
  @skip_to_word()
  @scanner.is_at_end()
}

// Consumes `symbol` if it comes next, with no space before it.
pub fn Reader.eat(edit self, symbol: Str) -> Bool { @scanner.eat(symbol) }

// Reads a word after any spaces. `wanted` names it in the mistake, if there's none.
pub fn Reader.word(edit self, wanted: Str) -> Word fails Mistake {
  @skip_to_word()
  @adjacent_word(wanted)
}

// Reads a word that has no space before it.
pub fn Reader.adjacent_word(edit self, wanted: Str) -> Word fails Mistake {
  if @scanner.eat("\"") { return @rest_of_quoted('"') }
  if @scanner.eat("'") { return @rest_of_quoted('\'') }

  text = @scanner.eat_chars_while(next => not is_space(next) and next is not ',' | '=' | '"' | '\'')
  if text.is_empty() { fail @mistake("expected {wanted}") }
  Word { text, is_quoted: false }
}

// Reads the rest of the line as one or more words with commas between them.
pub fn Reader.word_list(edit self, wanted: Str) -> List<Word> fails Mistake {
  var words = List<Word>()
  loop {
    word = @word(wanted)
    if not @is_done() and @scanner.peek_byte() != ',' {
      fail @mistake("expected a comma after `{word.text}`. A name with spaces needs quotes")
    }

    words.push(word)
    if not @scanner.eat(",") { return words }
  }
}

pub fn Reader.mistake(self, message: Str) -> Mistake { Mistake { line: @line_number, message } }

// Skips spaces, and the comment if one comes next.
fn Reader.skip_to_word(edit self) {
  _ = @scanner.eat_chars_while(is_space)
  if not @scanner.eat("#") { return }
  comment = @scanner.eat_until('\n')
  if hides_a_line(comment) { fail @mistake(hidden_line) }
}

// Whether the comment goes on past a CR or another of Unicode's line breaks. An editor may show
// what follows as a rule or a wake, so it can't just be skipped.
fn hides_a_line(comment: Str) -> Bool {
  var scanner = scan.new(comment)
  _ = scanner.eat_chars_while(next => not is_line_break(next))
  not scanner.rest.is_blank()
}

fn is_line_break(character: Char) -> Bool {
  character is '\n'..='\r' | '\u{85}' | '\u{2028}' | '\u{2029}'
}

fn is_stray_control(character: Char) -> Bool {
  character is '\u{0}'..='\u{1f}' | '\u{7f}'..='\u{9f}' and not is_space(character)
}

// Whether a blank line may hold the character. That includes the no-break and zero-width spaces.
fn is_space(character: Char) -> Bool {
  claim result == is_blank_char(Int(character))

  character.is_space() or character is '\u{200b}'..='\u{200d}' | '\u{2060}' | '\u{feff}'
}

// The escapes are those of a rule's condition, so that a text is spelled alike in both files.
fn Reader.rest_of_quoted(edit self, quote: Char) -> Word {
  var text = ""
  loop {
    next = @scanner.next() else fail @mistake("expected a closing quote")
    if next == quote { return Word { text, is_quoted: true } }
    text.push_char(if next == '\\' { @escaped() } else { next })
  }
}

fn Reader.escaped(edit self) -> Char {
  if @scanner.next() is some(next) and next is '"' | '\'' | '`' | '\\' { return next }
  fail @mistake("expected a quote or a backslash after the backslash")
}

// The rest of this file is for claims.

spec fn all_lines(file: [u8]) -> List<List<u8>> {
  (if file.starts_with([0xef, 0xbb, 0xbf]) { file[3..] } else { file }).parts('\n')
}

// Whether the line isn't clean UTF-8, lacks an ending that it needs, or is a comment that hides
// another line.
spec fn is_unreadable(all: [List<u8>], at: Int, last_ending: LastEnding) -> Bool {
  require 0 <= at < all.size

  text = all[at].utf8() else return true
  not is_clean_utf8(all[at])
    or (last_ending is :required and at == all.size - 1 and (all.size == 1 or not text.is_blank()))
    or (not says_something(all[at]) and hides_a_line(text.cut('#').1 else ""))
}

// Whether there's more than blank space before the first `#`.
spec fn says_something(line: [u8]) -> Bool {
  any character in utf8_chars(line[..line.find_or_end('#')]) { not is_blank_char(character) }
}

spec fn is_line_of(all: [List<u8>], line: Line) -> Bool {
  1 <= line.number <= all.size
    and line.text.bytes == all[line.number - 1]
    and says_something(line.text.bytes)
}

// Whether it's all UTF-8, and has no control characters but tab, LF, VT, FF, CR and U+0085.
pub spec fn is_clean_utf8(bytes: [u8]) -> Bool {
  is_utf8(bytes) and every code in utf8_chars(bytes) {
    9 <= code <= 13 or 0x20 <= code <= 0x7e or code == 0x85 or code >= 0xa0
  }
}
