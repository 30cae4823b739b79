# Reviews

## 2027-01-07, of commit 051fd4e
**No bug found.**

### What was tried, on the built program
- 4,000 generated traces, each with an old and a new rule file, against a separate model written
  from SPEC.md, README.md and NOTES.md. They had every comparison, mixed types, lacking fields,
  ties, copies, up to 63 sources, and conditions in random spacing and case. The verdicts, the
  deciding and undecided rules, every list in both reports, the order of sources and the exit codes
  all agreed.
- Odd values and names: numbers past 64 bits, offsets, leap seconds, the years 0 and 9999, fields
  named like keywords, `->` and `#` in quotes, invisible characters, and nesting to 100 and 101.
- Files that were swapped, doubled, linked, in UTF-16, or fed through a slow pipe, the
  report piped back in as a trace, a full or closed output, and wrong command lines.
- Size. A million wakes against 100 rules took 5 seconds and 780 MB, or 9 seconds and 990 MB to
  compare. Each of these took under 6 seconds: 20,000 rules, 1,000 rules that all tie, 200,000
  sources, 20,000 fields, a list of 200,000 values, and a `like` with 40 wildcards.

### Gaps for the owner to decide
None of these breaks a written rule, but each could mislead a user. The worst come first. Where no
rules are given, they're `true -> any` and `lid = "closed" -> alarm`, and the trace begins with
`fields lid`.

1. **A cut goes unnoticed if the trace is written to again,** as by a recorder that restarts and
   appends. `# susp` followed by `03:12 usb lid=closed` is one comment, which gives "0 wakes" and
   exit 0. `03:12 usb lid=clo` followed by a line ending and more wakes is allowed, with exit 0.
   Both wakes would be denied if the lines were whole. A cut exactly at a line's end also loses the
   later wakes with no warning, as README.md says. Should the format have a mark that ends a line or
   a trace?
2. **Texts are ordered by their bytes, even if they look like amounts.** With `true -> none` and
   `charge > "20%" -> any`, the wake with `charge=7%` is allowed and the one with `charge=100%` is
   denied, with no note. Versions go wrong as numbers: `fw >= 1.9` doesn't match `fw=1.10`, and
   `fw = 1.1` does. Neither README.md nor NOTES.md says how texts are ordered. Should they warn of
   it, or should `<` and `>` on texts be refused?
3. **Exit code 0 doesn't show that a strict rule was undecided.** With `true -> any` and
   `lid = "closed" and charge < 10 -> none`, the wake `usb lid=closed charge=7%` is allowed. So is
   `usb lid=closed` under `true -> any` and `lid = "closed" or docked -> none`, though that
   condition is true whatever `docked` is. The report has a note under the wake, but a script that
   only reads the exit code sees a clean night. Should the exit code or the report's first line say
   so?
4. **A value that's spelled differently slips past its rule.** `03:12 usb lid=Closed` is allowed
   with exit 0, and so is `03:12 usb lid=#closed`, where the `#` doesn't begin a comment. The only
   sign is that the rule is flagged, and it isn't if it decided any other wake.
5. **A misspelled source isn't flagged,** and **a time with a space hides a missing source.**
   `lid = "closed" -> alram` denies the alarm, and `2027-01-06 23:41 lid=closed` is a wake from the
   source `23:41`. The owner has already accepted both.
6. **`--against` doesn't ignore all letter case.** Going from `lid = "closed"` to `lid = "Closed"`
   shows one rule removed and one added, even where no verdict changes. That's the open question in
   NOTES.md. It's the safer answer, since the two rules match different wakes.

Also seen, but no real trace would have it: `a = 1e9999999999999999999` matches
`a=1e9999999999999999998`. Exponents of nine digits are told apart.
