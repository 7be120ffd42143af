// NOTES.md's rules that compare one statement with another. They're proved for any stretches, and
// none of this is in the built program.

part of statement

// The period has no say in what's covered or ongoing, and so none in a play's whole time.
pub fn period_has_no_say(
  take one: Statement,
  take other: Statement,
  entry: Entry,
  stretch: Stretch,
) -> ProofOnly<Bool> {
  proved require one.is_in_step_with(other)
  claim result

  one.add(entry, stretch)
  other.add(entry, stretch)
  proof_only(one.is_in_step_with(other))
}

// Rule 9. Two adjoining periods add up to the one that spans both, for every track.
pub fn periods_add_up(
  stretches: [(Entry, Stretch)],
  period: Span,
  middle: Instant,
  title: Title,
) -> ProofOnly<Bool> {
  require period.from <= middle <= period.to
  claim result

  var first = Statement.new(Span { ..period, to: middle })
  var second = Statement.new(Span { ..period, from: middle })
  var whole = Statement.new(period)
  for (entry, stretch) in stretches {
    invariant first.is_in_step_with(whole) and second.is_in_step_with(whole)
    invariant first.share_of(title).plus(second.share_of(title)) == whole.share_of(title)

    first.add(entry, stretch)
    second.add(entry, stretch)
    whole.add(entry, stretch)
  }

  proof_only(first.share_of(title).plus(second.share_of(title)) == whole.share_of(title))
}

// Rule 9 again, with the short plays set aside.
pub fn long_plays_add_up(
  stretches: [(Entry, Stretch)],
  period: Span,
  middle: Instant,
  title: Title,
  min_play: MinPlay,
) -> ProofOnly<Bool> {
  require period.from <= middle <= period.to
  claim result

  var first = Statement.new(Span { ..period, to: middle })
  var second = Statement.new(Span { ..period, from: middle })
  var whole = Statement.new(period)
  for (entry, stretch) in stretches {
    invariant first.is_in_step_with(whole) and second.is_in_step_with(whole)
    invariant first.share_of(title).plus(second.share_of(title)) == whole.share_of(title)
    invariant first.long_share_of(title, min_play).plus(second.long_share_of(title, min_play))
      == whole.long_share_of(title, min_play)
    invariant first.waiting_share_of(title, min_play).plus(second.waiting_share_of(title, min_play))
      == whole.waiting_share_of(title, min_play)

    first.add_and_claim_long_share(entry, stretch, title, min_play)
    second.add_and_claim_long_share(entry, stretch, title, min_play)
    whole.add_and_claim_long_share(entry, stretch, title, min_play)
  }

  first.finish()
  second.finish()
  whole.finish()
  first.set_aside_short(min_play)
  second.set_aside_short(min_play)
  whole.set_aside_short(min_play)
  proof_only(first.share_of(title).plus(second.share_of(title)) == whole.share_of(title))
}

// What the track would keep if the short plays were set aside now.
spec fn Statement.long_share_of(self, title: [u8], min_play: MinPlay) -> Share {
  share_in(long_plays(@play_list.listed(), min_play), title, @period().from)
}

// What the track has in the ongoing play, if that's still short.
spec fn Statement.waiting_share_of(self, title: [u8], min_play: MinPlay) -> Share {
  if @play_list.ongoing is some(Ongoing { dated, .. })
      and dated.play.airtime.ticks > 0
      and not dated.is_long(min_play) {
    share_in([dated], title, @period().from)
  } else {
    Share {}
  }
}

// It's `add`, with one more claim: what a track gains waits until its play is long, and is dropped
// if the play ends first.
fn Statement.add_and_claim_long_share(
  edit self,
  entry: Entry,
  stretch: Stretch,
  title: Title,
  min_play: MinPlay,
) {
  spec was_kept = (old self).long_share_of(title, min_play)
  spec was_waiting = (old self).waiting_share_of(title, min_play)
  claim {
    gained = @share_of(title).minus((old self).share_of(title))
    goes_on = @play_list.ongoing?.dated.play.start == (old @play_list).ongoing?.dated.play.start
    due = if goes_on { was_waiting.plus(gained) } else { gained }
    if @play_list.ongoing is some(now) and now.dated.is_long(min_play) {
      @long_share_of(title, min_play) == was_kept.plus(due)
        and @waiting_share_of(title, min_play) == Share {}
    } else {
      @long_share_of(title, min_play) == was_kept and @waiting_share_of(title, min_play) == due
    }
  }

  @add(entry, stretch)
}

spec fn Share.minus(self, other: Share) -> Share {
  Share { plays: @plays - other.plays, ticks: @ticks - other.ticks, frames: @frames - other.frames }
}

// They differ at most in what their periods hold.
spec fn Statement.is_in_step_with(self, other: Statement) -> Bool {
  @coverage.end == other.coverage.end
    and without_airtime(@play_list.ongoing) == without_airtime(other.play_list.ongoing)
}

spec fn without_airtime(ongoing: Ongoing?) -> Ongoing? {
  now = try ongoing
  Ongoing {
    ..now,
    dated: DatedPlay { ..now.dated, play: ledger.Play { ..now.dated.play, airtime: Airtime {} } },
  }
}

// Rule 10. A recording that comes again with the same start changes only the overlap and the total,
// whatever came between. So it changes nothing that comes after it either.
pub fn repeat_is_overlap(
  take made: Statement,
  entry: Entry,
  stretches: [Stretch],
  between: [(Entry, Stretch)],
  line: Int,
) -> ProofOnly<Bool> {
  claim result

  for at, stretch in stretches {
    invariant made.covers(entry, stretches[..at])

    made.add(entry, stretch)
  }

  for (other, stretch) in between {
    invariant made.covers(entry, stretches)

    made.add(other, stretch)
  }

  spec once = made
  for stretch in stretches {
    invariant made.differs_only_in_overlap(once)

    made.add(Entry { ..entry, line }, stretch)
  }

  proof_only(made.differs_only_in_overlap(once))
}

spec fn Statement.covers(self, entry: Entry, stretches: [Stretch]) -> Bool {
  every stretch in stretches {
    @coverage.end is some(end)
      and entry.start.instant + stretch.before.ticks + stretch.airtime.ticks <= end
  }
}
