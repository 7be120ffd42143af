// Why the two scanners together do what the plain reading does.

part of scanner

// The timeline and the frame scanner's unsettled audio reach to that offset, and no mark is past
// it.
spec fn Scanner.is_in_step(self, offset: Int) -> Bool {
  @timeline.end() + @frame_scanner.unsettled() == offset
    and @timeline.lag() <= @frame_scanner.unsettled()
    and @frame_scanner.is_at_rest()
}

spec fn Scanner.outlook_from_offset(self, earlier: Account, bytes: [u8]) -> Account {
  @account_with(earlier, @label_scanner.outlook(bytes, @offset))
}

spec fn Scanner.account_with(self, earlier: Account, later: labels.Layers) -> Account {
  cut_off = if @cut_off_label is some(notice) { some(notice.plain()) } else { none }
  @timeline.outlook(@setting(earlier, later)).finish(later.cut_off else cut_off)
}

spec fn Scanner.setting(self, account: Account, later: labels.Layers) -> Setting {
  Setting { account, marks: later.marks, parts: @frame_scanner.outlook(later.audio) }
}

// Equal scanners may lay out their waiting marks differently, which the outlook doesn't see.
pub proof fn leads_from_an_equal(equal: Scanner, before: Scanner, part: [u8], after: Scanner) {
  require before == equal and leads_to(before, part, after)
  claim leads_to(equal, part, after)
}

proof fn starts_as_plain(scanner: Scanner) {
  require scanner.label_scanner.is_searching() and scanner.offset == 0 and scanner.unread.is_empty()
  require scanner.frame_scanner == frames.Scanner.new()
  require scanner.timeline.reading(Account {}) == Reading {}
    and scanner.timeline.waiting().is_empty()
  require scanner.cut_off_label is none
  claim every later: Later {
    scanner.outlook(Account {}, later.bytes) == plain.entries_of(later.bytes)
  } by {
    layers = scanner.label_scanner.outlook(later.bytes, 0)
    labels.outlook_is_plain(scanner.label_scanner, later.bytes, 0)
    repeats_change_nothing(
      Reading {},
      layers.marks,
      plain.separate(later.bytes, 0, none).marks,
      plain.divide(layers.audio, false),
      none,
    )
  }
}

// The second scanner, with the rest still to scan, ends as the first does with all of the input.
spec fn is_as_good(before: Scanner, input: [u8], after: Scanner, rest: [u8], is_end: Bool) -> Bool {
  every ends: Ends {
    if not is_end or ends.later.is_empty() { is_as_good_in(ends, before, input, after, rest) }
  }
}

spec fn is_as_good_in(
  ends: Ends,
  before: Scanner,
  input: [u8],
  after: Scanner,
  rest: [u8],
) -> Bool {
  after.outlook_from_offset(ends.earlier, rest + ends.later)
    == before.outlook_from_offset(ends.earlier, input + ends.later)
}

proof fn is_as_good_there(
  ends: Ends,
  before: Scanner,
  input: [u8],
  after: Scanner,
  rest: [u8],
  is_end: Bool,
) {
  require is_as_good(before, input, after, rest, is_end) and (not is_end or ends.later.is_empty())
  claim is_as_good_in(ends, before, input, after, rest)
}

proof fn scans_on(before: Scanner, input: [u8], used: Size, after: Scanner, more: [u8]) {
  require used <= input.size and is_as_good(before, input, after, input[used..], false)
  claim is_as_good(before, input + more, after, input[used..] + more, false)

  prove every ends: Ends {
    is_as_good_in(ends, before, input + more, after, input[used..] + more)
  } by {
    is_as_good_there(
      Ends { ..ends, later: more + ends.later },
      before,
      input,
      after,
      input[used..],
      false,
    )
  }
}

proof fn scans_batch(
  before: Scanner,
  input: [u8],
  is_end: Bool,
  pieces: [labels.Piece],
  ahead: Scanner,
  after: Scanner,
) {
  spec size = labels.size_of(pieces)

  require identical(ahead, Scanner { ..before, label_scanner: after.label_scanner })
  require labels.come_first(before.label_scanner, input, is_end, pieces, after.label_scanner)
  require size <= input.size and after.offset == before.offset + size
  require has_added(ahead, pieces, input, after, [], [])

  claim is_as_good(before, input, after, input[size..], is_end)

  prove every ends: Ends {
    if not is_end or ends.later.is_empty() {
      is_as_good_in(ends, before, input, after, input[size..])
    }
  } by {
    place = labels.Place { offset: before.offset, later: ends.later }
    labels.come_first_in(place, before.label_scanner, input, is_end, pieces, after.label_scanner)
    later = after.label_scanner.outlook(input[size..] + ends.later, after.offset)
    has_added_there(Sides { earlier: ends.earlier, later }, ahead, pieces, input, after)
  }
}

// These are Ends whose later bytes have been through the label scanner.
spec data Sides { earlier: Account, later: labels.Layers }

// The second scanner, with some pieces left to add, ends as the first does with all of them.
spec fn has_added(
  before: Scanner,
  pieces: [labels.Piece],
  input: [u8],
  after: Scanner,
  left: [labels.Piece],
  rest: [u8],
) -> Bool {
  every sides: Sides {
    has_added_in(sides, before, pieces, input, after, left, rest)
  }
}

spec fn has_added_in(
  sides: Sides,
  before: Scanner,
  pieces: [labels.Piece],
  input: [u8],
  after: Scanner,
  left: [labels.Piece],
  rest: [u8],
) -> Bool {
  if sides.later.is_from(before.offset + labels.size_of(pieces)) {
    after.account_with(sides.earlier, sides.later.behind_all(left, rest, after.offset))
      == before.account_with(sides.earlier, sides.later.behind_all(pieces, input, before.offset))
  }
}

proof fn has_added_there(
  sides: Sides,
  before: Scanner,
  pieces: [labels.Piece],
  input: [u8],
  after: Scanner,
) {
  require has_added(before, pieces, input, after, [], [])
  claim has_added_in(sides, before, pieces, input, after, [], [])
}

spec fn has_added_one(before: Scanner, piece: labels.Piece, input: [u8], after: Scanner) -> Bool {
  every sides: Sides { has_added_one_in(sides, before, piece, input, after) }
}

spec fn has_added_one_in(
  sides: Sides,
  before: Scanner,
  piece: labels.Piece,
  input: [u8],
  after: Scanner,
) -> Bool {
  if sides.later.is_from(before.offset + piece.size()) {
    after.account_with(sides.earlier, sides.later)
      == before.account_with(sides.earlier, sides.later.behind(piece, input, before.offset))
  }
}

proof fn adds_one_more(
  start: Scanner,
  pieces: [labels.Piece],
  input: [u8],
  before: Scanner,
  left: [labels.Piece],
  rest: [u8],
  after: Scanner,
) {
  require left.size > 0 and has_added(start, pieces, input, before, left, rest)
  require has_added_one(before, left[0], rest, after)
    and after.offset == before.offset + left[0].size()
  require before.offset + labels.size_of(left) == start.offset + labels.size_of(pieces)
  claim has_added(start, pieces, input, after, left[1..], rest[min(left[0].size(), rest.size)..])
}

// The bytes of each piece that's audio.
spec fn runs_in(input: [u8], pieces: [labels.Piece]) -> [List<u8>] {
  first = pieces.first() else return []
  if first.size() > input.size { return [] }
  later = runs_in(input[first.size()..], pieces[1..])
  if first is :audio(size) { [input[..size]] + later } else { later }
}

spec fn are_true_of(by_run: [Shortcut], runs: [List<u8>]) -> Bool {
  by_run.size == runs.size and every k in 0..runs.size { by_run[k].is_true_of(runs[k]) }
}

proof fn runs_grow(input: [u8], pieces: [labels.Piece], piece: labels.Piece) {
  spec start = labels.size_of(pieces)

  require start + piece.size() <= input.size

  claim runs_in(input, pieces + [piece])
    == runs_in(input, pieces)
      + if piece is :audio(size) { [input[start..start + size]] } else { [] }

  if pieces.first() is some(first) { runs_grow(input[first.size()..], pieces[1..], piece) }
}
