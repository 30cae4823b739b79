# Notes

## Rules that must always hold
1. Every wake gets exactly one verdict, and the blocked list has exactly the wakes that were denied.
2. Only the most specific matching rules decide a wake, wherever they stand in the file. A rule's
   specificity is the number of distinct fields that its condition names.
3. A wake is allowed only if a rule decides it and every rule that decides it allows its source. So
   a conflict is always denied.
4. A rule never matches a wake that lacks one of its fields. The wake is reported as undecided for
   that rule.
5. A rule that names a field which the trace doesn't declare is refused, with its line number,
   before any verdict is printed.
6. A rule is flagged exactly when it decided no wake.
7. Each line that isn't blank, a comment or the trace's declaration becomes exactly one rule or one
   wake, or else the file is refused.
8. No verdict is ever printed from a trace whose last line lacks its ending, or from a file that
   holds a control character other than tab, LF, VT, FF, CR and U+0085.
9. A trace that's cut at any byte is either refused, or gives each wake that it reports the verdict
   that the whole trace gives it.
10. With `--against`, a wake is listed, once, exactly when the usual audits of the two rule files
    give it different verdicts, and every count agrees with those audits. That includes each removed
    or added rule's count of undecided wakes.
11. Every wake that `--against` lists was decided by a removed rule before, or by an added rule
    after.
12. With `--against`, nothing is printed unless all three files were accepted.
13. Tidying the layout of a rule file shows no rule as removed or added.
14. No rule is loaded that orders a quoted text, unless that's a clock time.
15. A number, date or time that a rule accepts equals itself when a wake records it with the same
    spelling. Different numbers are never equal.

## Other rules
- The trace's format and the rule file's `condition -> sources` are as README.md gives them.
- A wake that no rule matches is denied, since rules only grant permission, and the report says that
  no rule matched. The rule `true -> any` allows such wakes.
- A rule needs every field that it names, even if the rest of the condition would settle it. So
  `lid = "closed" or docked` is undecided for a wake without `docked`.
- Rules disagree when one allows this wake's source and another doesn't. Their lists may differ on
  other sources. All the rules in a conflict count as having decided the wake.
- A condition can nest 100 deep, counting each `not` and parenthesis. A deeper rule is refused with
  its line.
- A wake's time is any one word but `fields`. So in `2027-01-06 23:41 lid=closed`, the source is
  `23:41`.
- A source that no wake has isn't flagged, since on most nights most sources never fire.
- A field recorded as `null` counts as lacking. So `lid = null` never matches.
- A rule is also undecided if its answer depends on comparing different types, as `charge < 20` does
  for `charge=low`. `a in (x, y)` means `a = x or a = y`, so the order of its values doesn't matter.
- `contains`, `starts_with` and `like` need two texts. Anything else, even two numbers, is reported
  as a comparison of different types.
- An undecided rule doesn't hold up the verdict, which comes from the rules that do match.
- Names of fields and sources are case-sensitive, as is `=` on texts. Keywords aren't, and nor are
  `contains`, `starts_with` and `like`.
- A wake's time is only shown, and wakes are reported in the trace's order.
- A time whose year begins with `+` is refused in a condition, and is a text in a trace.
- Times in a state or a condition are compared to the microsecond.
- A trace is refused if it has a second `fields` line or declares a field twice, or if a wake
  repeats a field or has an undeclared one.
- A condition is refused if it uses `.` or `^` to reach a related row.
- A clock time's digits are 0 to 9, and needn't name a real time, so `"24:00"` is one.
- A text that can't be ordered, or a number past the limit, is only blamed if its line has no other
  kind of mistake. Of several, the first is blamed.
- The limit is on a number's value and not its spelling, so `10e999999998` and `0e9999999999` are
  numbers.
- The first mistake stops the run, with its file and line, and no report. The trace is read first,
  then RULES, and then OLD, which is checked just as RULES is.
- An empty trace has no LF, so it's refused as cut short. So is one that ends inside a character.
- Any Unicode space separates words, even a no-break or zero-width one or a byte-order mark, so a
  word that holds one needs quotes. But the spaces in a condition have to be ASCII.
- Lines end at LF or CR LF. A CR by itself is a space, and so are Unicode's other line breaks. A
  comment that goes on past one is refused, since it could be hiding a rule or a wake.
- A UTF-8 line with a control character is refused by the number of its first one, as in U+001B,
  even if it also lacks its ending.
- Both files have to be UTF-8. The report shows a tab as a space, and a line break or a direction
  mark within a line as U+FFFD.
- Giving `--against` twice, or without a file, is refused. Like RULES, OLD can't be `-`.
- In a comparison, a verdict is just allowed or denied. So a denial that becomes a conflict is no
  change.
- When conditions are compared, spacing only counts in a quoted text, in a field's name, and where
  it splits a name, as in `not docked` and `notdocked`.
- Letter case only counts in a field's name and in a quoted text. Even there, the case of A to Z
  doesn't count in a text of `contains`, `starts_with` or `like`, since those ignore it. Nor does it
  in `1E3`, or in a time's `T` and `Z`.
- A CR doesn't count at the ends of a condition, but within one it makes a different rule. So does a
  no-break space, which is part of a field's name.
- Sources with equally many changed verdicts are in the order that they first appear in the trace.
  Each list of wakes or rules is in its file's order, and has every copy of a listed rule.
- In both reports, a number before "wakes" has commas, as in "1,500 wakes", and no other number
  does.
