# Notes

## Rules that must always hold
1. Every wake gets exactly one verdict, and the blocked list has exactly the wakes that were denied.
2. Only the most specific matching rules decide a wake, wherever they stand in the file. A rule's
   specificity is the number of distinct fields that its condition names.
3. A wake is allowed only if a rule decides it and every rule that decides it allows its source. So
   a conflict is always denied.
4. A rule never matches a wake that lacks one of its fields, even if the rest of its condition would
   settle it. The wake is reported as undecided for that rule.
5. A rule is flagged exactly when it decided no wake. Each rule in a conflict has decided that wake.
6. A rule is refused, with its line number, if it names a field which the trace doesn't declare, or
   orders a quoted text that isn't a clock time.
7. Each line that isn't blank, a comment or the trace's declaration becomes exactly one rule or one
   wake, or else the file is refused.
8. No part of a report is printed unless every file was accepted. A trace whose last line lacks its
   ending is never accepted, and nor is a file that holds a control character other than tab, LF,
   VT, FF, CR and U+0085.
9. A trace that's cut at any byte is either refused, or gives each wake that it reports the verdict
   that the whole trace gives it.
10. A number, date or time that a rule accepts equals itself when a wake records it with the same
    spelling. Different numbers are never equal.
11. With `--against`, a wake is listed, once, exactly when the usual audits of the two rule files
    give it different verdicts, and every count agrees with those audits. That includes each removed
    or added rule's count of undecided wakes.
12. Every wake that `--against` lists was decided by a removed rule before, or by an added rule
    after.
13. Tidying the layout of a rule file shows no rule as removed or added.

## Other rules
Reading the files:
- **Spacing.** Any Unicode space separates words, even a no-break or zero-width one or a byte-order
  mark, so a word that holds one needs quotes. But the spaces in a condition have to be ASCII, and
  there a no-break space is part of a field's name. So it makes a different rule for `--against`, as
  does a CR anywhere but at a condition's ends.
- **Line endings.** Lines end at LF or CR LF. A CR by itself is a space, and so are Unicode's other
  line breaks. A comment that goes on past one is refused, since it could be hiding a rule or a
  wake.
- **Letter case.** It counts in the names of fields and sources, and in texts, except for those of
  `contains`, `starts_with` and `like`. It doesn't count in a keyword, in `1E3`, or in a time's `T`
  and `Z`. That goes both for deciding a wake and for telling whether two rules are the same.
- **A wake's time.** It's any one word but `fields`, so in `2027-01-06 23:41 lid=closed`, the source
  is `23:41`. It's only shown, and wakes are reported in the trace's order.

Values:
- **Nulls.** A field recorded as `null` counts as lacking. So `lid = null` never matches.
- **Different types.** A rule is undecided if its answer depends on comparing different types, as
  `charge < 20` does for `charge=low`. `contains`, `starts_with` and `like` need two texts, and
  anything else, even two numbers, is reported in the same way. `a in (x, y)` means
  `a = x or a = y`, so the order of its values doesn't matter.
- **Times.** They're compared to the microsecond. One whose year begins with `+` is refused in a
  condition, and is a text in a trace.
- **Clock times.** Their digits are 0 to 9, and needn't name a real time, so `"24:00"` is one.
- **Numbers.** The limit is on a number's value and not its spelling, so `10e999999998` and
  `0e9999999999` are numbers.

Refusals:
- **A trace** is refused if it has a second `fields` line or declares a field twice, or if a wake
  repeats a field or has an undeclared one.
- **A condition** is refused if it uses `.` or `^` to reach a related row, or nests more than 100
  deep, counting each `not` and parenthesis.
- **A command line** is refused if it gives `--against` twice or without a file, or `-` for RULES or
  OLD.
- **Which mistake is blamed.** Only one is, with its file and line. The trace is read first, then
  RULES, and then OLD, which is checked just as RULES is. A UTF-8 line with a control character is
  refused by the number of its first one, as in U+001B, even if it also lacks its ending. A trace
  that's empty, or ends inside a character, is refused as cut short. A text that can't be ordered,
  or a number past the limit, is only blamed if its line has no other kind of mistake, and then it's
  the first of them.

The reports:
- **Quoted lines.** A tab is shown as a space, and a line break or a direction mark within a line as
  U+FFFD.
- **The order of sources.** Those with equally many changed verdicts are in the order that they
  first appear in the trace.
- **Counts.** A number before "wakes" has commas, as in "1,500 wakes", and no other number does.
