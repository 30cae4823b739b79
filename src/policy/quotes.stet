// Finds what's outside the quoted texts and backticked names of a rule's condition.

internal const arrow = "->"

// Follows a condition's quoted texts and backticked names, a byte at a time.
type Quoting { open_quote: u8? = none, is_escaped: Bool = false }

fn Quoting.is_outside(self) -> Bool { @open_quote is none }

fn Quoting.step_over(edit self, byte: u8) {
  if @open_quote is some(quote) {
    if byte == quote and not @is_escaped { @open_quote = none }
    @is_escaped = byte == '\\' and not @is_escaped
  } else if byte is '"' | '\'' | '`' {
    @open_quote = byte
  }
}

// Finds the first arrow that's outside the condition's quoted texts and backticked names.
internal fn find_arrow(text: Str) -> Size? {
  claim if result is some(at) { appears_at(text.bytes, "->".bytes, at) }

  // With ordinary quoting, it finds the first arrow that isn't in a text.
  claim if result is some(at) and has_simple_quotes(text.bytes) { is_bare_arrow(text.bytes, at) }
  claim every at in 0..text.size {
    if has_simple_quotes(text.bytes) and is_bare_arrow(text.bytes, at) {
      result is some(found) and found <= at
    }
  }

  var quoting = Quoting {}
  for at, byte in text.bytes {
    invariant if has_simple_quotes(text.bytes) {
      not quoting.is_escaped
        and quoting.open_quote
          == if text.bytes[..at].count_of('"') % 2 == 0 { none } else { some('"') }
    }

    invariant if has_simple_quotes(text.bytes) {
      every done in 0..at { not is_bare_arrow(text.bytes, done) }
    }

    if quoting.is_outside() and text.bytes[at..].starts_with(arrow) { return at }
    quoting.step_over(byte)
  }

  none
}

// Puts a space for each vertical tab and form feed outside quotes, since `filters` refuses those.
internal fn with_vt_and_ff_as_spaces(condition: Str) -> Text {
  // Nothing else changes, so a mistake is still blamed on the right byte.
  claim result.size == condition.size
  claim every at, byte in condition.bytes {
    result[at] == byte or (byte is '\u{b}' | '\u{c}' and result[at] == ' ')
  }

  var spaced = List<u8>(), quoting = Quoting {}
  for byte in condition.bytes {
    spaced.push(if byte is '\u{b}' | '\u{c}' and quoting.is_outside() { ' ' } else { byte })
    quoting.step_over(byte)
  }

  spaced.into_text() else panic("only ASCII bytes were replaced")
}

// The rest of this file is for claims.

// Whether the only quotes are double ones, and none is escaped.
spec fn has_simple_quotes(text: [u8]) -> Bool {
  every byte in text { byte is not '\'' | '`' | '\\' }
}

spec fn is_bare_arrow(text: [u8], at: Int) -> Bool {
  0 <= at < text.size - 1
    and text[at] == '-'
    and text[at + 1] == '>'
    and text[..at].count_of('"') % 2 == 0
}
