// Puts an audit into words.
pub module

import policy { Rule }
import printf
import traces { Wake }
import policy/audits { Audit }
import policy/decisions { Decision }

// Lines up an explanation with the wake above it.
const indent = "           "

// Passes the report to `add` a line at a time, since it can be far longer than the trace.
pub fn write<E>(audit: Audit, add: fn([u8]) fails E) fails E {
  write_verdicts(audit, line => add(printable(line)))
  add("\n")
  write_blocked(audit, line => add(printable(line)))
  add("\n")
  write_idle_rules(audit, line => add(printable(line)))
}

fn write_verdicts<E>(audit: Audit, print: fn(Str) fails E) fails E {
  print("Verdicts: {count_wakes(audit.wakes.size)}")
  for at, wake in audit.wakes {
    decision = audit.decisions[at]
    verdict = if decision.verdict.is_allowed { "allowed" } else { "denied " }
    print("  {verdict}  {wake_label(wake)}")
    for line in reasons(audit.rules, wake, decision) { print(indent + line) }
    for line in undecided_notes(audit.rules, wake, decision) { print(indent + line) }
  }
}

fn write_blocked<E>(audit: Audit, print: fn(Str) fails E) fails E {
  blocked = audit.blocked()
  print("Wakes that the policy would have blocked: {blocked.size}")
  for at in blocked { print("  {wake_label(audit.wakes[at])}") }
}

fn write_idle_rules<E>(audit: Audit, print: fn(Str) fails E) fails E {
  idle = audit.idle_rules()
  print("Rules that never decided a wake: {idle.size}")
  for at in idle {
    print("  {rule_label(audit.rules[at])}")
    print("    {why_idle(audit, at)}")
  }
}

fn why_idle(audit: Audit, rule_at: Size) -> Text {
  matched = audit.decisions.count(decision => decision.fits[rule_at] is :matches)
  undecided =
    audit.decisions.count(decision => decision.fits[rule_at] is :lacks_field | :cannot_compare)

  var why = "matched {count_wakes(matched)}"
  if matched > 0 { why.add(", but gave way to more specific rules") }
  if undecided > 0 { why.add("; undecided for {count_wakes(undecided)}") }
  why
}

fn reasons(rules: [Rule], wake: Wake, decision: Decision) -> List<Text> {
  match decision.verdict {
    :allowed | :forbidden => decision.deciders.map(at => "by {rule_label(rules[at])}")
    :no_match => ["no rule matches"]
    :conflict => {
      var lines: List<Text> = ["equally specific rules disagree:"]
      for at in decision.deciders {
        side = if rules[at].allows(wake.source) { "allowed" } else { "denied" }
        lines.push("  {side} by {rule_label(rules[at])}")
      }

      lines
    }
  }
}

fn undecided_notes(rules: [Rule], wake: Wake, decision: Decision) -> List<Text> {
  var notes = List<Text>()
  for at, rule in rules {
    why = match decision.fits[at] {
      :matches | :does_not_match => continue
      :lacks_field =>
        "the wake lacks {rule.fields.filter(field => not wake.state.has(field)).keys().join(", ")}"
      :cannot_compare => "it compares values of different types"
    }

    notes.push("undecided for rule line {rule.line}: {why}")
  }

  notes
}

fn count_wakes(count: Int) -> Text { count.with_noun("wake", "wakes") }

fn wake_label(wake: Wake) -> Text { "trace line {wake.line}: {wake.text}" }

fn rule_label(rule: Rule) -> Text { "rule line {rule.line}: {rule.text}" }

// The report quotes both files, whose control characters could redraw a verdict on a terminal.
fn printable(line: Str) -> Text { printf.replace_control_chars(line.replace("\t", " ")) + "\n" }
