# Reviews

## 2027-01-07, of commit 051fd4e
**No bug found.**

### What was tried, on the built program
- 4,000 generated traces, each with an old and a new rule file, against a separate model written
  from SPEC.md, README.md and NOTES.md. They had every comparison, mixed types, lacking fields,
  ties, copies, up to 63 sources, and conditions in random spacing and case. The verdicts, the
  deciding and undecided rules, every list in both reports, the order of sources and the exit codes
  all agreed.
- Odd values and names: numbers past 64 bits, offsets, leap seconds, the years 0 and 9999, fields
  named like keywords, `->` and `#` in quotes, invisible characters, and nesting to 100 and 101.
- Files that were swapped, doubled, linked, in UTF-16, or fed through a slow pipe, the
  report piped back in as a trace, a full or closed output, and wrong command lines.
- Size. A million wakes against 100 rules took 5 seconds and 780 MB, or 9 seconds and 990 MB to
  compare. Each of these took under 6 seconds: 20,000 rules, 1,000 rules that all tie, 200,000
  sources, 20,000 fields, a list of 200,000 values, and a `like` with 40 wildcards.

### Gaps for the owner to decide
None of these breaks a written rule, but each could mislead a user. The worst come first. Where no
rules are given, they're `true -> any` and `lid = "closed" -> alarm`, and the trace begins with
`fields lid`.

1. **A cut goes unnoticed if the trace is written to again,** as by a recorder that restarts and
   appends. `# susp` followed by `03:12 usb lid=closed` is one comment, which gives "0 wakes" and
   exit 0. `03:12 usb lid=clo` followed by a line ending and more wakes is allowed, with exit 0.
   Both wakes would be denied if the lines were whole. A cut exactly at a line's end also loses the
   later wakes with no warning, as README.md says. Should the format have a mark that ends a line or
   a trace?
2. **Texts are ordered by their bytes, even if they look like amounts.** With `true -> none` and
   `charge > "20%" -> any`, the wake with `charge=7%` is allowed and the one with `charge=100%` is
   denied, with no note. Versions go wrong as numbers: `fw >= 1.9` doesn't match `fw=1.10`, and
   `fw = 1.1` does. Neither README.md nor NOTES.md says how texts are ordered. Should they warn of
   it, or should `<` and `>` on texts be refused?
3. **Exit code 0 doesn't show that a strict rule was undecided.** With `true -> any` and
   `lid = "closed" and charge < 10 -> none`, the wake `usb lid=closed charge=7%` is allowed. So is
   `usb lid=closed` under `true -> any` and `lid = "closed" or docked -> none`, though that
   condition is true whatever `docked` is. The report has a note under the wake, but a script that
   only reads the exit code sees a clean night. Should the exit code or the report's first line say
   so?
4. **A value that's spelled differently slips past its rule.** `03:12 usb lid=Closed` is allowed
   with exit 0, and so is `03:12 usb lid=#closed`, where the `#` doesn't begin a comment. The only
   sign is that the rule is flagged, and it isn't if it decided any other wake.
5. **A misspelled source isn't flagged,** and **a time with a space hides a missing source.**
   `lid = "closed" -> alram` denies the alarm, and `2027-01-06 23:41 lid=closed` is a wake from the
   source `23:41`. The owner has already accepted both.
6. **`--against` doesn't ignore all letter case.** Going from `lid = "closed"` to `lid = "Closed"`
   shows one rule removed and one added, even where no verdict changes. That's the open question in
   NOTES.md. It's the safer answer, since the two rules match different wakes.

Also seen, but no real trace would have it: `a = 1e9999999999999999999` matches
`a=1e9999999999999999998`. Exponents of nine digits are told apart.

## 2027-01-07, of commit c077728
This second review looked where the first didn't. **It found two small bugs,** both on rare input.

### Bugs, worst first
1. **A valid time at the end of the year 9999 is read from a trace as a text, so a wake that should
   be denied is allowed.** A recorder west of Greenwich could write such a time to mean "never".

       rules:  true -> any
               next_alarm > 2027-01-08 -> none
       trace:  fields next_alarm
               03:12 alarm next_alarm=9999-12-31T23:59:59-05:00

   - Right answer: denied by rule line 2, with exit 1. README.md says that a value is an RFC 3339
     time if it looks like one, and this is one. The same word is accepted as a time in a condition.
   - The program: allowed by rule line 1, with exit 0 and the note "undecided for rule line 2: it
     compares values of different types". Even `next_alarm = 9999-12-31T23:59:59-05:00` is undecided
     for that wake.
   - `9999-12-31T19:00:00-05:00` and `0000-01-01T00:00:00+01:00` are read as texts too.
     `9999-12-31T18:59:59-05:00` and `9999-12-31T23:59:59Z` are read as times.
2. **A form feed or a vertical tab before a rule's arrow gets the file refused,** as when a page
   break starts a rule's line.

       printf 'true -> any\n\flid = "closed" -> alarm\n' > rules
       printf 'fields lid\n03:12 usb lid=closed\n' > trace

   - Right answer: denied by rule line 2, with exit 1. README.md says that VT and FF count as spaces
     in both files. The one exception in NOTES.md is that a condition's spaces have to be ASCII,
     which these are.
   - The program: exit 2, with "line 2: in the condition, expected a name or a value at byte 0". It
     also refuses either character between a condition's words, or just before the arrow. It accepts
     a form feed on a line by itself, after the arrow, and in a trace.

### What was tried, on the built program
- 950,000 answers of conditions against exact arithmetic and regular expressions. They had every
  pair of 68 numbers, dates, times, texts and truth values under each comparison, with a field on
  either side or both. They also had mixed `in` and `not in` lists, and every short pattern of
  `like`, `contains` and `starts_with`. All agreed.
- 12,000 altered numbers, dates and times, each written in both files, to see that it equals itself.
  That found bug 1. Also 6,000 names and texts made of quotes, backslashes, arrows and `#`.
- 40,000 randomly damaged copies of the example files. None caused a crash, a partial report or a
  raw control character, and each accepted rule file's comparison agreed with its two audits.
- About 100 odd or mistaken conditions, such as `==`, `a = 1 or 2` and `null` in a list, and six
  kinds of space around a condition. That found bug 2.
- Signals while reading, a terminal as input, non-blocking and stalled pipes, a limit on the
  output's size, folders, file names that aren't UTF-8, and each placing of `--against`.
- Size. 2,000 rules against 100,000 wakes took 22 seconds, or 43 to compare. Comparing files of 500
  rules that tie and 500 that never match took 18 seconds on 20,000 wakes. Each of these took under
  2 seconds: a number of a million digits, huge exponents, a 2 MB text, and 500 fields in each wake.

### More gaps for the owner to decide
The first review's six still stand. These don't break a written rule either. The worst come first.

7. **`--against` can hide that a new rule was undecided.** To `true -> any`, add the rule
   `lid = "closed" and not docked -> alarm`, and compare on `alarm lid=closed docked=false` and
   `usb lid=closed`. The report says "decided 1 wake, of which 0 changed verdict", with exit 0.
   Nothing says that the rule couldn't judge the `usb` wake, which it was written to block. Should
   an added rule always show how many wakes it was undecided for?
8. **A rule file that's cut or joined can lose a rule with no warning,** since its last line needs
   no ending. If one file ends with `true -> any  # default` and no LF, and `cat` adds another that
   begins with `lid = "closed" -> alarm`, that rule becomes part of the comment. Then
   `usb lid=closed` is allowed with exit 0, and nothing is flagged. An empty rule file is accepted
   too, so `--against <(git show …)` compares with no rules if `git` fails. Should either be
   refused?
9. **A date means midnight in UTC, and not the whole day.** With `true -> any` and
   `at <= 2027-01-06 -> none`, the wake with `at=2027-01-06T23:41:00Z` is allowed with exit 0 and no
   note. `at = 2027-01-06` doesn't match it either. Should README.md say so?
10. **A time without seconds is a text,** though README.md's own wakes are stamped that way. So
    `at > 2027-01-06` is undecided for `at=2027-01-06T23:41Z`, and a condition refuses such a time
    unless it's quoted. Quoting it compares bytes: `at > "2027-01-06T23:00Z"` doesn't match the
    later `at=2027-01-06T18:30-05:00`, with no note. Should the seconds be optional?
11. **Forgotten quotes can change a line's meaning.** `power = battery` is accepted if `battery` is
    a field too, and compares the two. The wake `03:12 usb #2 lid=closed` loses its state to a
    comment. `vendor in ("046d", "8087")` matches `vendor=046d`, but is undecided for `vendor=8087`,
    which is a number. Beside `true -> any`, each lets a wake past its strict rule with exit 0, and
    only a note or a flagged rule shows it.
12. **A rule can't guard against a missing reading.** `lid = null -> none` is accepted but never
    matches, as NOTES.md says, so beside `true -> any` the wake `usb lid=null` is allowed with
    exit 0. Should a rule that can never match be refused?
