// The values in the model's world, and how they compare. It calls none of the program's code, and
// none of `filters`.

pub type Kind = truth | number | moment | text

// `rank` orders the values of a kind, except for texts.
pub table Value   | kind: Kind | rank: Int | spelling: Str {
  no              | :truth     | 0         | "false"
  yes             | :truth     | 1         | "true"
  minus_three     | :number    | -30       | "-3"
  nine            | :number    | 90        | "9"
  nine_and_a_half | :number    | 95        | "9.5"
  ten             | :number    | 100       | "10"
  ten_point_zero  | :number    | 100       | "10.0"
  day             | :moment    | 0         | "2027-01-06"
  midnight        | :moment    | 0         | "2027-01-05T23:00:00-01:00"
  morning         | :moment    | 6         | "2027-01-06T06:00:00Z"
  far_future      | :moment    | 7         | "9999-12-31T23:59:59-05:00"
  closed          | :text      | 0         | "closed"
  capitalized     | :text      | 0         | "Closed"
  spaced          | :text      | 0         | "clo sed"
  prefix          | :text      | 0         | "close"
  middle          | :text      | 0         | "lose"
  pattern         | :text      | 0         | "c_o%D"
  digits          | :text      | 0         | "10"
  serial          | :text      | 0         | "2e999999999"
  amount          | :text      | 0         | "20%"
  late            | :text      | 0         | "22:00"
  early           | :text      | 0         | "06:00:30"
  unpadded        | :text      | 0         | "7:00"
  punctuated      | :text      | 0         | "it's -> a=b, # c"
  empty           | :text      | 0         | ""
}

pub table Operator | symbol: Str {
  equal            | "="
  unequal          | "!="
  less             | "<"
  at_most          | "<="
  greater          | ">"
  at_least         | ">="
  contains         | "contains"
  starts_with      | "starts_with"
  like             | "like"
}

pub fn Value.in_rule(self) -> Text {
  if @kind is :text { "\"{@spelling}\"" } else { @spelling }
}

// A trace only quotes the texts that need it, and can leave out a time's seconds.
pub fn Value.in_trace(self) -> Text {
  if self is :midnight { return "2027-01-05T23:00-01:00" }
  if self is :spaced | :digits | :punctuated | :empty { @in_rule() } else { @spelling }
}

// Whether a rule may have the value beside `<`, `<=`, `>` or `>=`.
pub fn Value.can_be_ordered(self) -> Bool { @kind is not :text or self is :late | :early }

// Returns none if the two can't be compared in that way.
pub fn compared(left: Value, operator: Operator, right: Value) -> Bool? {
  if left.kind != right.kind { return none }
  if operator is :contains | :starts_with | :like and left.kind is not :text { return none }

  (whole, part) = (left.spelling.lower_ascii(), right.spelling.lower_ascii())
  (is_less, is_greater) = (comes_before(left, right), comes_before(right, left))
  match operator {
    :equal => not is_less and not is_greater
    :unequal => is_less or is_greater
    :less => is_less
    :at_most => not is_greater
    :greater => is_greater
    :at_least => not is_less
    :contains => whole.contains(part)
    :starts_with => whole.starts_with(part)
    :like => is_like(whole.bytes, part.bytes)
  }
}

fn comes_before(left: Value, right: Value) -> Bool {
  if left.kind is :text { left.spelling < right.spelling } else { left.rank < right.rank }
}

fn is_like(text: [u8], pattern: [u8]) -> Bool {
  wanted = pattern.first() else return text.is_empty()
  if wanted == '%' {
    return is_like(text, pattern[1..]) or (not text.is_empty() and is_like(text[1..], pattern))
  }

  not text.is_empty() and (wanted == '_' or wanted == text[0]) and is_like(text[1..], pattern[1..])
}
