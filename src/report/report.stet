// Puts an audit, or a comparison of two, into words.
pub module

import policy { Rule }
import printf
import traces { Wake }
import policy/audits { Audit }
import policy/comparisons { Comparison, EditedRule }
import policy/decisions { Decision }

// Lines up an explanation with the wake above it.
const indent = "           "

// Passes the report to `add` a line at a time, since it can be far longer than the trace.
pub fn write<E>(audit: Audit, add: fn([u8]) fails E) fails E {
  write_audit_lines(audit, line => add(printable(line)))
}

// Like `write`, for the report that `--against` asks for.
pub fn write_comparison<E>(comparison: Comparison, add: fn([u8]) fails E) fails E {
  write_comparison_lines(comparison, line => add(printable(line)))
}

fn write_audit_lines<E>(audit: Audit, print: fn(Str) fails E) fails E {
  write_verdicts(audit, print)
  print("")
  write_blocked(audit, print)
  print("")
  write_idle_rules("Rules that never decided a wake", audit, audit.idle_rules(), print)
}

fn write_comparison_lines<E>(comparison: Comparison, print: fn(Str) fails E) fails E {
  Comparison { before, after } = comparison
  print("Compared: {blocked_counts(after.wakes.size, before.blocked().size, after.blocked().size)}")
  for tally in comparison.tallies() {
    print(
      "  {tally.source}: {blocked_counts(tally.wakes, tally.blocked_before, tally.blocked_after)}"
    )
  }

  print("")
  write_changed_wakes("Newly blocked", comparison, comparison.newly_blocked(), print)
  print("")
  write_changed_wakes("Newly allowed", comparison, comparison.newly_allowed(), print)
  print("")
  write_edited_rules("Rules removed", before, comparison.removed_rules(), print)
  print("")
  write_edited_rules("Rules added", after, comparison.added_rules(), print)
  print("")
  write_idle_rules(
    "Kept rules that no longer decide a wake",
    after,
    comparison.newly_idle_rules(),
    print,
  )
}

fn write_verdicts<E>(audit: Audit, print: fn(Str) fails E) fails E {
  print("Verdicts: {count_wakes(audit.wakes.size)}")
  for at, wake in audit.wakes {
    verdict = if audit.decisions[at].verdict.is_allowed { "allowed" } else { "denied " }
    print("  {verdict}  {wake_label(wake)}")
    write_explanation(audit, at, indent, print)
  }
}

fn write_explanation<E>(audit: Audit, wake_at: Size, margin: Str, print: fn(Str) fails E) fails E {
  wake = audit.wakes[wake_at]
  decision = audit.decisions[wake_at]
  for line in reasons(audit.rules, wake, decision) { print(margin + line) }
  for line in undecided_notes(audit.rules, wake, decision) { print(margin + line) }
}

fn write_blocked<E>(audit: Audit, print: fn(Str) fails E) fails E {
  blocked = audit.blocked()
  print("Wakes that the policy would have blocked: {blocked.size}")
  for at in blocked { print("  {wake_label(audit.wakes[at])}") }
}

fn write_idle_rules<E>(heading: Str, audit: Audit, idle: [Size], print: fn(Str) fails E) fails E {
  print("{heading}: {idle.size}")
  for at in idle {
    print("  {rule_label(audit.rules[at])}")
    print("    {why_idle(audit.matched_count(at))}{undecided_ending(audit.undecided_count(at))}")
  }
}

fn write_changed_wakes<E>(
  heading: Str,
  comparison: Comparison,
  changed: [Size],
  print: fn(Str) fails E,
) fails E {
  print("{heading}: {changed.size}")
  for at in changed {
    print("  {wake_label(comparison.after.wakes[at])}")
    print("    before:")
    write_explanation(comparison.before, at, "      ", print)
    print("    after:")
    write_explanation(comparison.after, at, "      ", print)
  }
}

fn write_edited_rules<E>(heading: Str, audit: Audit, edited: [EditedRule], print: fn(Str) fails E)
    fails E {
  print("{heading}: {edited.size}")
  for rule in edited {
    outcome = if rule.decided == 0 {
      why_idle(audit.matched_count(rule.at))
    } else {
      "decided {count_wakes(rule.decided)}, of which {rule.changed} changed verdict"
    }

    print("  {rule_label(audit.rules[rule.at])}")
    print("    {outcome}{undecided_ending(rule.undecided)}")
  }
}

fn why_idle(matched: Int) -> Text {
  var why = "matched {count_wakes(matched)}"
  if matched > 0 { why.add(", but gave way to more specific rules") }
  why
}

fn undecided_ending(count: Int) -> Text {
  if count > 0 { "; undecided for {count_wakes(count)}" } else { "" }
}

fn reasons(rules: [Rule], wake: Wake, decision: Decision) -> List<Text> {
  match decision.verdict {
    :allowed | :forbidden => decision.deciders.map(at => "by {rule_label(rules[at])}")
    :no_match => ["no rule matches"]
    :conflict => {
      var lines: List<Text> = ["equally specific rules disagree:"]
      for at in decision.deciders {
        side = if rules[at].allows(wake.source) { "allowed" } else { "denied" }
        lines.push("  {side} by {rule_label(rules[at])}")
      }

      lines
    }
  }
}

fn undecided_notes(rules: [Rule], wake: Wake, decision: Decision) -> List<Text> {
  var notes = List<Text>()
  for at, rule in rules {
    why = match decision.fits[at] {
      :matches | :does_not_match => continue
      :lacks_field =>
        "the wake lacks {rule.fields.filter(field => not wake.state.has(field)).keys().join(", ")}"
      :cannot_compare => "it compares values of different types"
    }

    notes.push("undecided for rule line {rule.line}: {why}")
  }

  notes
}

fn blocked_counts(wakes: Int, before: Int, after: Int) -> Text {
  "{count_wakes(wakes)}, blocked {before} before and {after} after"
}

fn count_wakes(count: Int) -> Text { count.with_noun("wake", "wakes") }

fn wake_label(wake: Wake) -> Text { "trace line {wake.line}: {wake.text}" }

fn rule_label(rule: Rule) -> Text { "rule line {rule.line}: {rule.text}" }

// The report quotes both files, whose control characters could redraw a verdict on a terminal.
fn printable(line: Str) -> Text { printf.replace_control_chars(line.replace("\t", " ")) + "\n" }
