// Proofs that go from a file's lines to the whole file. None of this runs.
part of syntax

pub proof fn accepted_file_is_clean(file: [u8], last_ending: LastEnding) {
  claim if lines(file, last_ending) succeeds { is_clean_utf8(file) }

  if lines(file, last_ending) succeeds {
    spec all = all_lines(file)
    prove every at in 0..all.size { not is_unreadable(all, at, last_ending) }
    prove every line in all { is_clean_utf8(line) }
    if file.starts_with([0xef, 0xbb, 0xbf]) {
      clean_lines(file[3..])
      prove is_clean_utf8([0xef, 0xbb, 0xbf])
      clean_join([0xef, 0xbb, 0xbf], file[3..])
      prove file == [0xef, 0xbb, 0xbf] + file[3..]
    } else {
      clean_lines(file)
    }
  }
}

proof fn clean_lines(bytes: [u8]) {
  require every line in bytes.parts('\n') { is_clean_utf8(line) }
  decreases bytes.size
  claim is_clean_utf8(bytes)

  spec end = bytes.find_or_end('\n')
  prove bytes.parts('\n')[0] == bytes[..end]
  if end < bytes.size {
    prove bytes.parts('\n') == [bytes[..end]] + bytes[end + 1..].parts('\n')
    clean_lines(bytes[end + 1..])
    prove is_clean_utf8(['\n'])
    clean_join(bytes[..end], ['\n'])
    clean_join(bytes[..end] + ['\n'], bytes[end + 1..])
    prove bytes == bytes[..end] + ['\n'] + bytes[end + 1..]
  }
}

proof fn clean_join(first: [u8], second: [u8]) {
  require is_clean_utf8(first), is_clean_utf8(second)
  claim is_clean_utf8(first + second)

  utf8_join(first, second)
  utf8_chars_join(first, second)
}

// A file that needs its last ending is only accepted if it has an LF, and only spaces after the
// last.
pub proof fn accepted_file_is_ended(file: [u8]) {
  claim if lines(file, :required) succeeds {
    file.find_last('\n') is some(at) and file[at + 1..].utf8() is some(rest) and rest.is_blank()
  }

  spec all = all_lines(file)
  prove if lines(file, :required) succeeds { not is_unreadable(all, all.size - 1, :required) }
  if file.find_last('\n') is some(at) {
    lines_around(file, at)
    parts_one(file[at + 1..], '\n')
  } else {
    prove all.size == 1
  }
}

// If a file is accepted both whole and cut, the cut one's lines are the first of the whole one's.
pub proof fn a_cut_changes_no_line(file: [u8], size: Size) {
  require size <= file.size
  claim if lines(file[..size], :required) returns cut and lines(file, :required) returns whole {
    cut.size <= whole.size and every at, line in cut { identical(line, whole[at]) }
  }

  accepted_file_is_ended(file[..size])
  if lines(file[..size], :required) returns cut
      and lines(file, :required) returns whole
      and file[..size].find_last('\n') is some(end) {
    spec kept = all_lines(file[..end])
    lines_around(file, end)
    lines_around(file[..size], end)
    parts_one(file[..size][end + 1..], '\n')
    prove all_lines(file[..size]) == kept + [file[..size][end + 1..]]
    spec rest = file[..size][end + 1..]
    utf8_chars_cut(rest, rest.find_or_end('#'))
    prove not says_something(rest)
    prove every line in cut { is_line_of(kept, line) }
    prove every line in cut {
      any other in whole { other.number == line.number }
    }

    prove every line in whole {
      if line.number <= kept.size {
        any other in cut { other.number == line.number }
      }
    }

    same_numbers(cut, whole, kept.size, cut.size)
  }
}

proof fn same_numbers(cut: [Line], whole: [Line], limit: Int, count: Int) {
  require 0 <= count <= cut.size
  require every later in 1..cut.size { cut[later - 1].number < cut[later].number }
  require every later in 1..whole.size { whole[later - 1].number < whole[later].number }
  require every line in cut {
    line.number <= limit and any other in whole { other.number == line.number }
  }

  require every line in whole {
    if line.number <= limit {
      any other in cut { other.number == line.number }
    }
  }

  claim count <= whole.size and every at in 0..count { cut[at].number == whole[at].number }

  numbers_rise(cut)
  numbers_rise(whole)
  if count > 0 { same_numbers(cut, whole, limit, count - 1) }
}

proof fn numbers_rise(found: [Line]) {
  require every later in 1..found.size { found[later - 1].number < found[later].number }
  claim every later in 0..found.size {
    every earlier in 0..later { found[earlier].number < found[later].number }
  }
}

proof fn lines_around(file: [u8], at: Int) {
  require 0 <= at < file.size, file[at] == '\n'
  claim all_lines(file) == all_lines(file[..at]) + file[at + 1..].parts('\n')

  spec start = if file.starts_with([0xef, 0xbb, 0xbf]) { 3 } else { 0 }
  prove file[start..] == file[start..at] + ['\n'] + file[at + 1..]
  parts_join(file[start..at], '\n', file[at + 1..])
}
