// Compares two rules part by part, which takes no longer for large bounds.

import ./budget { Budget }
import ./condition { Condition }
import ./pattern { Pattern, Segment, fewest_links, most_links }
import ./rewriting { has_tests, is_fixed, is_step_within, joinings, unrolled }
import ./rule { Absence, Rule }

// It's right when it says yes, but it often says no wrongly.
pub fn lines_up(specific: Rule, general: Rule, steps: Int) -> Bool {
  var budget = Budget { left: steps }
  counted = general.absences.flat_map(absence => absence.pattern.segments)
  {
    alignments(specific.pattern, general.pattern, counted, edit budget).any(alignment => {
      general.absences.all(absence => keeps_absence(specific, absence, alignment, edit budget))
    })
  } catch _ {
    false
  }
}

// The same for two patterns that share no counts with others.
pub fn is_pattern_within(specific: Pattern, general: Pattern, edit budget: Budget) -> Bool {
  if specific == general { return true }
  if not are_lengths_within(specific.segments, general.segments) { return false }

  // This is for rewriting them.
  budget.spend(8 * (specific.segments.size + general.segments.size))
  not alignments(specific, general, [], edit budget).is_empty()
}

fn are_lengths_within(specific: [Segment], general: [Segment]) -> Bool {
  fewest_links(specific) >= fewest_links(general) and most_links(specific) <= most_links(general)
}

// How often a general segment is repeated, in terms of the specific pattern's counts.
type Amount = named(Text) | between(Size, Size)

// A way for the general pattern's first segments to cover `covered` of the specific one's.
data Alignment { covered: Size, amounts: Map<Text, Amount> }

// Each general segment has to cover a run of the specific ones, so the general pattern is written
// with as few as it can be, and the other with enough. The general one may share counts with the
// `outer` segments.
fn alignments(
  narrow: Pattern,
  wide: Pattern,
  outer: [Segment],
  edit budget: Budget,
) -> List<Alignment> {
  specific = unrolled(narrow, wide.segments.sum(segment => segment.steps.size))
  joinings(wide, outer).flat_map(general => alignments_as_written(specific, general, edit budget))
}

fn alignments_as_written(
  specific: Pattern,
  general: Pattern,
  edit budget: Budget,
) -> List<Alignment> {
  if not has_tests(specific.start_conditions, general.start_conditions) { return [] }

  var partial: List<Alignment> = [Alignment { covered: 0, amounts: Map() }]
  for segment in general.segments {
    longest = most_links([segment])
    var longer = List<Alignment>()
    for alignment in partial {
      for end in alignment.covered..=specific.segments.size {
        budget.spend(1)
        if most_links(specific.segments[alignment.covered..end]) > longest { break }
        next = alignment.extended(segment, specific, end) else continue
        budget.spend(longer.size + next.amounts.size)
        longer.push_unique(next)
      }
    }

    partial = longer
  }

  partial.filter(alignment => alignment.covered == specific.segments.size)
}

fn Alignment.extended(self, general: Segment, specific: Pattern, end: Size) -> Alignment? {
  run = specific.segments[@covered..end]
  if not is_run_within(run, general) { return none }
  if not has_tests(conditions_after(specific, end), general.end_conditions) { return none }

  var amounts = @amounts
  if general.name is some(name) {
    amount = amount_of(run, general)
    is_open = amount is :between(least, most) and least < most
    if amounts.get(name) is some(tied) and (tied != amount or is_open) { return none }
    amounts[name] = amount
  }

  Alignment { covered: end, amounts }
}

fn is_run_within(run: [Segment], general: Segment) -> Bool {
  if not are_lengths_within(run, [general]) { return false }

  size = general.steps.size
  var at: Size = 0
  for segment in run {
    // However often it's repeated, a segment has to end at the same place in the general group.
    own = segment.steps.size
    if not is_fixed(segment) and own % size != 0 { return false }

    // After so many links, the same steps meet again.
    links = most_links([segment])
    for link in 0..Size(min(links, own * size / own.gcd(size))) {
      if not is_step_within(segment.steps[link % own], general.steps[(at + link) % size]) {
        return false
      }
    }

    at = Size((at + links) % size)
  }

  at == 0
}

// What's known of the node that a pattern's first `end` segments lead to.
fn conditions_after(pattern: Pattern, end: Size) -> List<Condition> {
  var known = copy pattern.start_conditions
  for segment in pattern.segments[..end] {
    tested = segment.steps[segment.steps.size - 1].conditions
    known = if segment.least > 0 { tested } else { known.filter(test => tested.has(test)) }
    known += segment.end_conditions
  }

  known
}

fn amount_of(run: [Segment], general: Segment) -> Amount {
  size = general.steps.size
  if run is [only] and only.steps.size == size and not is_fixed(only) and only.name is some(name) {
    return :named(name)
  }

  :between(Size(fewest_links(run) / size), Size(most_links(run) / size))
}

// Whether one of the specific rule's absences forbids all that one of the general rule's does.
fn keeps_absence(
  specific: Rule,
  general: Absence,
  alignment: Alignment,
  edit budget: Budget,
) -> Bool {
  var wanted = general.pattern
  for edit segment in wanted.segments {
    name = segment.name else continue
    match alignment.amounts.get(name) {
      // These aren't the specific rule's counts, so they get names that none of those can be.
      none => segment.name = "own {name}"
      some(:between(least, most)) => segment = Segment {
        ..segment,
        least,
        most,
        name: "own {name}",
      }
      some(:named(own_name)) => {
        own = specific.pattern.segments.first_where(other => other.name == own_name)
          else panic("the name is from the specific pattern")
        segment = Segment { ..segment, least: own.least, most: own.most, name: own_name }
      }
    }
  }

  specific.absences.any(absence => {
    if absence.spares_own_path and not general.spares_own_path { return false }

    // Where the absence uses one of its rule's counts, the wanted pattern has to use it too.
    alignments(wanted, absence.pattern, specific.pattern.segments, edit budget).any(inner => {
      inner.amounts.all((name, amount) => {
        not specific.pattern.has_count(name) or amount == :named(name)
      })
    })
  })
}
