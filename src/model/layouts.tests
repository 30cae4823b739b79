// How the model's rules and wakes are laid out in their files. None of it may change a verdict.

// The comments look like a rule and a wake, so that one which was read would show in the report.
pub table Filler | text: Str {
  empty          | ""
  spaces         | " \t "
  note           | "  # it's \"only a note"
  disabled_rule  | "#true -> any"
  disabled_wake  | "# 0:00 usb"
}

pub type Fillers = List<Filler> where it.size <= 2

pub data Layout {
  above: Fillers = [],
  is_indented: Bool = false,
  has_comment: Bool = false,
  ends_with_cr: Bool = false,
}

// Returns the line as the report quotes it.
pub fn Layout.shown(self, line: Str) -> Text {
  if @has_comment { "{line} # it's not -> usb, dock=true" } else { line }
}

// Returns a rule's line with its spaces as the report shows them.
pub fn printed(line: Str) -> Text {
  line.replace("\t", " ").replace("\u{b}", "\u{fffd}").replace("\u{c}", "\u{fffd}")
}

// Returns the line and those above it, with no LF at the end.
pub fn Layout.written(self, line: Str) -> Text {
  indent = if @is_indented { " \t" } else { "" }
  ending = if @ends_with_cr { "\r" } else { "" }
  @above.map(filler => "{filler.text}{ending}\n").join("") + "{indent}{@shown(line)}{ending}"
}

// Returns the number of the last of these lines.
pub fn line_number(layouts: [Layout]) -> Int { layouts.sum(layout => layout.above.size + 1) }

// `gap` goes where a condition may have spacing, and `space` where it needs some.
pub table Spacing | gap: Str     | space: Str {
  usual           | " "          | " "
  tight           | ""           | " "
  wide            | " \t "       | "\t"
  paged           | "\u{c}\u{b}" | "\u{b}"
}

// How a condition is written. `is_upper` puts it in capitals wherever that keeps its meaning.
pub data Style { spacing: Spacing = :usual, is_upper: Bool = false }

pub fn Style.cased(self, text: Str) -> Text {
  if @is_upper { text.upper_ascii() } else { text }
}

pub fn Style.bracketed(self, text: Str) -> Text {
  if @spacing is :wide { "({@spacing.gap}{text}{@spacing.gap})" } else { "({text})" }
}
