// NOTES.md's rules that compare one statement with another. They're proved for any stretches, and
// none of this is in the built program.

part of statement

// Rule 9. Two adjoining periods add up to the one that spans both, for every track.
pub fn periods_add_up(
  stretches: [(Entry, Stretch)],
  period: Span,
  middle: Instant,
  title: Title,
) -> ProofOnly<Bool> {
  require period.from <= middle <= period.to
  claim result

  var first = Statement.new(Span { ..period, to: middle })
  var second = Statement.new(Span { ..period, from: middle })
  var whole = Statement.new(period)
  for (entry, stretch) in stretches {
    invariant first.is_in_step_with(whole) and second.is_in_step_with(whole)
    invariant first.share_of(title).plus(second.share_of(title)) == whole.share_of(title)

    first.add(entry, stretch)
    second.add(entry, stretch)
    whole.add(entry, stretch)
  }

  proof_only(first.share_of(title).plus(second.share_of(title)) == whole.share_of(title))
}

spec fn Statement.is_in_step_with(self, other: Statement) -> Bool {
  @covered_to == other.covered_to and @ongoing == other.ongoing
}

// Rule 10. A recording that comes again with the same start changes only the overlap and the total,
// whatever came between. So it changes nothing that comes after it either.
pub fn repeat_is_overlap(
  take made: Statement,
  entry: Entry,
  stretches: [Stretch],
  between: [(Entry, Stretch)],
  line: Int,
) -> ProofOnly<Bool> {
  claim result

  for at, stretch in stretches {
    invariant made.covers(entry, stretches[..at])

    made.add(entry, stretch)
  }

  for (other, stretch) in between {
    invariant made.covers(entry, stretches)

    made.add(other, stretch)
  }

  spec once = made
  for stretch in stretches {
    invariant made.differs_only_in_overlap(once)

    made.add(Entry { ..entry, line }, stretch)
  }

  proof_only(made.differs_only_in_overlap(once))
}

spec fn Statement.covers(self, entry: Entry, stretches: [Stretch]) -> Bool {
  every stretch in stretches {
    @covered_to is some(end)
      and entry.start.instant + stretch.before.ticks + stretch.airtime.ticks <= end
  }
}
