# Wake Policy Auditor

This command helps you find out why a laptop woke up in a bag overnight. You give it a file of rules
that say what may wake the machine in each state, such as only the power button and the alarm when
the lid is closed on battery. You also give it a recorded trace of the wakes that happened.

It replays each wake against the rules, and prints its verdict with the rules that decided it. Then
it lists the wakes that the policy would have blocked, and flags the rules that never decided
anything. It only reads the two files, and changes nothing on the laptop.

## Running an audit
From the top of the project, build the program, and give it the rule file and then the trace:

    stet build
    tmp/main examples/laptop.rules examples/night.trace

That prints:

    Verdicts: 4 wakes
      allowed  trace line 2: 2027-01-06T18:02Z keyboard lid=open power=ac charge=96 docked=false
               by rule line 2: lid = "open" -> any
      allowed  trace line 3: 2027-01-06T23:41Z alarm lid=closed power=battery charge=41 docked=false
               by rule line 4: lid = "closed" and power = "battery" -> power_button, alarm
      denied   trace line 4: 2027-01-07T01:17Z usb lid=closed power=battery charge=38
               by rule line 4: lid = "closed" and power = "battery" -> power_button, alarm
               undecided for rule line 6: the wake lacks docked
      denied   trace line 5: 2027-01-07T05:30Z alarm lid=closed power=battery charge=7 docked=false
               equally specific rules disagree:
                 allowed by rule line 4: lid = "closed" and power = "battery" -> power_button, alarm
                 denied by rule line 5: lid = "closed" and charge < 10 -> power_button

    Wakes that the policy would have blocked: 2
      trace line 4: 2027-01-07T01:17Z usb lid=closed power=battery charge=38
      trace line 5: 2027-01-07T05:30Z alarm lid=closed power=battery charge=7 docked=false

    Rules that never decided a wake: 2
      rule line 3: lid = "closed" -> power_button, alarm, usb
        matched 3 wakes, but gave way to more specific rules
      rule line 6: lid = "closed" and docked -> any
        matched 0 wakes; undecided for 1 wake

So a USB device woke this laptop at 01:17 with its lid closed, and rule line 4 doesn't allow that.

Give `-` as the trace to read it from standard input. The exit code is 0 if no wake is blocked, 1 if
any is, 2 if the command line or a file is refused, and 3 if the report couldn't be written.

## The rule file
Each line is `condition -> sources`, as in [examples/laptop.rules](examples/laptop.rules):

    lid = "closed" and power = "battery" -> power_button, alarm

- A condition compares state fields by `=`, `!=`, `<`, `<=`, `>`, `>=`, `in (…)`, `contains`,
  `starts_with` or `like`, and joins those by `and`, `or`, `not` and parentheses. Texts go in
  quotes. `docked` by itself means `docked = true`, and `true` matches every wake. A field whose
  name isn't a plain word, such as `lid-state`, goes in backticks here, but not in the trace.
- Amounts have to be recorded as numbers. A rule is refused if it has a quoted text on either side
  of `<`, `<=`, `>` or `>=`, as in `charge > "20%"`. The exception is a clock time, which is two or
  three pairs of digits joined by colons, as in `clock >= "22:00"`. Clock times, and two fields that
  hold texts, are ordered by their bytes, so `7:00` comes after `22:00`.
- A number, sign aside, is zero or lies from `1e-999999999` to `1e999999999`, both included. A rule
  with any other is refused. In a trace such a word is a text, since it may be a serial number.
- A version isn't a number: `1.10` is the number 1.1, which is less than `1.9`.
- The sources are a list of names, or `any`, or `none`. Quote a name that has spaces. Check
  their spelling: a source that no wake has isn't flagged, so a misspelled one just allows nothing.

A rule's specificity is the number of distinct fields that its condition names. Only the most
specific matching rules decide a wake, and it's allowed if they all allow its source. It's denied if
they disagree, or if no rule matches. A rule is undecided for a wake that lacks one of its fields,
and doesn't count as a match.

## The trace
The first line declares the state fields. Each later one is a wake: its time, its source and its
state, as in [examples/night.trace](examples/night.trace):

    fields lid, power, charge, docked
    2027-01-07T01:17Z usb lid=closed power=battery charge=38

A value is a number, `true`, `false`, a date or an RFC 3339 time if it looks like one, and otherwise
a text. Quote a text that has spaces, commas, quotes or `=`, or that looks like one of the others.
Any word that's a time in a condition is that same time here. In a trace, though not in a condition,
a time may also leave out its seconds, as in `at=2027-01-06T23:41Z`, and they're then 00. It still
needs its `Z` or offset.

The trace's last line needs a line ending, even if it's a comment, since a recorder that died may
have cut it short. A trace is refused if it has no LF, or if anything but spaces follows its last
one. A trace that was cut exactly at a line's end can't be noticed, and nor can one that was cut in
the spaces that follow it. A rule file's last line needs no ending.

In both files, blank lines are skipped, and `#` at the start of a word begins a comment. Either
file is refused if it holds a control character, even in a comment or in quotes. Those are U+0000 to
U+001F and U+007F to U+009F, except tab, LF, VT, FF, CR and U+0085, which count as spaces.

The audit is held in memory. A million wakes against 100 rules took about 7 seconds and 800 MB.

## Comparing two rule files
To see what an edit of the rules does, give the old file with `--against`. In the first example, the
rule for a low charge left out the alarm, and [examples/edited.rules](examples/edited.rules) adds
it:

    tmp/main --against examples/laptop.rules examples/edited.rules examples/night.trace

That replays the trace under the old rules ("before") and the new ones ("after"), and prints this in
place of the usual report:

    Compared: 4 wakes, blocked 2 before and 1 after
      alarm: 2 wakes, blocked 1 before and 0 after
      keyboard: 1 wake, blocked 0 before and 0 after
      usb: 1 wake, blocked 1 before and 1 after

    Newly blocked: 0

    Newly allowed: 1
      trace line 5: 2027-01-07T05:30Z alarm lid=closed power=battery charge=7 docked=false
        before:
          equally specific rules disagree:
            allowed by rule line 4: lid = "closed" and power = "battery" -> power_button, alarm
            denied by rule line 5: lid = "closed" and charge < 10 -> power_button
        after:
          by rule line 4: lid = "closed" and power = "battery" -> power_button, alarm
          by rule line 5: lid = "closed" and charge < 10 -> power_button, alarm

    Rules removed: 1
      rule line 5: lid = "closed" and charge < 10 -> power_button
        decided 1 wake, of which 1 changed verdict

    Rules added: 1
      rule line 5: lid = "closed" and charge < 10 -> power_button, alarm
        decided 1 wake, of which 1 changed verdict

    Kept rules that no longer decide a wake: 0

The sources with the most changed verdicts come first. A wake is listed only if it goes from allowed
to denied or back, and not if just the reason changed. A removed or added rule has the number of
wakes that it decided under its own file. If it decided none, so that the edit went untried, it has
the usual report's line, such as "matched 0 wakes". Either line ends with "; undecided for 1 wake",
or however many it was, if the rule couldn't judge some. The last list has the kept rules that
decided a wake before, and decide none after.

Two rules are the same if they allow the same sources, and their conditions differ at most in
spacing and letter case. Spacing means spaces, tabs, vertical tabs and form feeds, whether there
are many, one or none. A rule's place, its comment, and the order, quoting or repeating of its
sources don't matter either. So these are one rule:

    lid in ("open", "ajar") and not docked -> usb, alarm
    lid IN("open","ajar")   AND NOT docked -> alarm, usb

But spacing and case do count where they change what a condition means, which is in a field's name
and in a quoted text. So `lid = "closed"` isn't the same as `lid = "Closed"`, `lid = "closed "` or
`Lid = "closed"`, and `not docked` isn't `notdocked`. Since `contains`, `starts_with` and `like`
ignore the case of A to Z, `power contains "bat"` is the same as `power contains "BAT"`. Any other
difference makes a different rule, such as the order of the terms, extra parentheses, another kind
of quote mark, or `10.0` for `10`.

An old rule is removed if the new file has none the same. A new rule is added if the old file has
none the same, and otherwise kept. So an edited rule is both removed and added, a tidied one is
kept, and dropping one of two copies removes nothing.

The exit code is 0 if no verdict changed, even with blocked wakes or changed rules, and 1 if any
did. Codes 2 and 3 are as above.

Both audits are held in memory. A million wakes against two files of 100 rules took 10 to 13 seconds
and about 1 GB. Finding the same rules takes time in the square of their number, which was about 5
seconds for two files of 20,000.

## Limits to know about
- A date means midnight in UTC, and not the whole day. So a wake with `at=2027-01-06T23:41Z` matches
  neither `at = 2027-01-06` nor `at <= 2027-01-06`. To take in that whole day too, write
  `at < 2027-01-07`.
- The exit code can be 0 although a stricter rule was undecided for a wake, since the verdict comes
  from the rules that do match. Under `true -> any` and `lid = "closed" and not docked -> none`, a
  wake with `lid=closed` and no `docked` is allowed. The report has a note under that wake, but a
  script that only reads the exit code won't see it.
- If rule files are joined, as by `cat`, and the first ends in a comment with no line ending, the
  next rule becomes part of that comment. That rule is lost with no warning, so end each file's last
  line before you join them.

## What's proved
The proofs cover what the program works out: which files it accepts, and the verdicts, lists and
counts. They don't rule out a crash. Three jobs that they all rest on are only tested: reading the
words of a line, saying whether a single comparison is true, and printing the answers. The next
section has the details. To check the proofs, run `stet prove`.

### Reading the files
- No rule or wake is skipped or made up. Each line that isn't blank, a comment or the trace's
  declaration becomes one, in order and under its own line number, or else the file is refused.
- A damaged file is refused. Damage is a line that isn't UTF-8, a refused control character, or a
  trace's last line without its ending.
- If a good trace is cut at any byte, what's left is refused, or each wake that's left keeps its
  verdict. The wakes after the cut may be lost with no warning. This doesn't cover a trace that was
  written to again after the cut, where a broken line can pass as whole.
- A rule is accepted exactly when it has an arrow, its condition and its sources can be read, it
  names only declared fields, with no `.` or `^`, it orders no text but a clock time, and it has no
  number past the limit. Telling a clock time or such a number from any other is only tested.
- A rule's fields, which give its specificity, are exactly those that its condition names.
- A condition with no `in` list of mixed types is loaded just as it was read. Before it's read,
  nothing in it changes but vertical tabs and form feeds, which may become spaces.
- A wake's state has only declared fields, no nulls, and no number past the limit.
- A file's contents are only refused for a line that can't be read, or for a trace with no
  declaration. The line that's blamed is the first that's damaged or is a comment line that runs
  into another. If there's none, it's the first with any other mistake.

### Deciding a wake
These hold for any rules and any wakes.
- Every wake gets exactly one verdict, and the blocked list has each denied wake once, and no other.
- The rules that decide a wake are exactly the most specific ones that match it.
- A wake is allowed exactly when some rule decides it and all that do allow its source. A matching
  rule that leaves the source out only ever gives way to a more specific one.
- A denial is a conflict exactly when one deciding rule allows the source and another doesn't. It's
  put down to "no rule matches" exactly when none does.
- A rule is undecided for a wake that lacks one of its fields, and never matches it. Otherwise it
  matches if its condition is true, doesn't if it's false, and is undecided if it has no answer.
- A condition's answer follows from those of its comparisons. One false part makes an `and` false,
  and one true part makes an `or` true. Otherwise, if a part has no answer, nor does the whole.
- A rule is flagged, once, exactly when it decided no wake.
- The numbers of wakes that a rule matched, and that it was undecided for, are counted correctly.

### Comparing two audits
These hold for any two lists of rules and any wakes.
- A wake is listed as newly blocked exactly when it was allowed before and is denied after, and as
  newly allowed for the reverse. Each is listed once, in order.
- Each such wake was decided by a removed rule before, or by an added rule after.
- Each source has one set of counts, which agree with the two audits. Those with more changed
  verdicts come first.
- Two rules that count as the same match the same wakes, are equally specific, and allow the same
  sources.
- A rule is removed or added exactly when the other file has none that counts as the same. Each copy
  is listed once, in order, with the number of wakes that it decided, how many of those changed
  verdict, and the number that it's undecided for in its own file's audit.
- A kept rule is listed as no longer deciding a wake exactly when it decided one before and decides
  none after. Each is listed once, in order.

### Running the command
- The rules are checked against the trace's own fields, and all the rules and wakes are replayed.
- No part of the report is printed unless both files were accepted, or with `--against` all three.
- If the report was written without an error, an audit's result is 0 if every wake is allowed, and
  otherwise 1. A comparison's is 0 if no verdict changed, and otherwise 1. Passing that on as the
  exit code is only tested.

## What's only tested
The tests check the following on examples and on generated input, but no proof covers them. To run
the tests, use `stet test --scripts`.
- The words of a line are read correctly, and every line that's well formed is accepted. That covers
  the declared fields, a wake's source and values, and a rule's condition and sources. It also
  covers finding the right arrow in a line that has a `'`, a backtick or a backslash.
- A number, date or time means the same in a trace as in a condition. A trace's time can leave out
  its seconds, and different numbers are never equal.
- The vertical tabs and form feeds that become spaces are those outside quotes and backticks.
- A comment that runs into another line is noticed, as in a file whose lines end in CR.
- If a line has several mistakes, the message is about the one that [NOTES.md](NOTES.md) says.
- Each single comparison gets the right answer for a wake, which Stet's `filters` library works out.
  An `in` list of mixed types keeps its meaning when it's rewritten.
- The ways of writing a condition that count as the same are those described above. So tidying a
  file shows no rule as removed or added, while extra parentheses or another kind of quote mark do.
- Sources that have equally many changed verdicts are listed in the order that they first appear.
- The command line is read correctly, and the file after `--against` is taken as the old one.
- Both reports and the errors have the right text, with each verdict, list and count in its place.
  The program ends with the right exit code.

Beside the examples, the tests compare the whole report, or the refusal, with a plain model. Its
generated files have numbers, texts, dates, times, nulls, lists, every comparison, values of
different types, undeclared fields, comments and blank lines. The tests also try any text as a
field, a value and a source, try every kind of space, line ending and control character, cut
generated traces short, damage the input files, and run 100,000 wakes through the built program.
Comparisons are checked against the model too, on generated edits and tidyings of a rule file.
