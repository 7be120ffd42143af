// Runs the label scanner and the frame scanner, one on top of the other, and lists what they find.

part timeline, proofs/scanner, proofs/timeline

import ./frame_header { header_size, max_frame_size }
import ./frames
import ./labels
import ./ledger { Airtime, Title }
import ./notices { Notice }
import ./plain { Account, Later, Part, Reading }
import ./shortcuts { Shortcut }
import ./sums

// How many pieces the label scanner may be ahead by. About half are runs of audio.
const batch_size = 40

// It keeps no totals, only what the last few labels and frames left it with. So scanners that start
// at different places in a recording usually come to be equal.
pub type Scanner {
  label_scanner: labels.Scanner = labels.Scanner.new(),
  frame_scanner: frames.Scanner = frames.Scanner.new(),
  timeline: Timeline,
  offset: Size,           // How far the label scanner has got in the recording.
  unread: List<u8> = [],  // What's been fed from there on, which may be the start of a block.
  cut_off_label: Notice? = none,
}

// The account that the scanner would end with, if these were all the remaining bytes. It keeps no
// totals, so `earlier` is the account of the events that have been taken from it.
pub spec fn Scanner.outlook(self, earlier: Account, later: [u8]) -> Account {
  opaque

  @outlook_from_offset(earlier, @unread + later)
}

// Whatever came earlier and whatever comes later, the second scanner ends with the account that the
// first would if it were given this part before the rest.
pub spec fn leads_to(before: Scanner, part: [u8], after: Scanner) -> Bool {
  opaque

  every ends: Ends {
    after.outlook(ends.earlier, ends.later) == before.outlook(ends.earlier, part + ends.later)
  }
}

pub spec data Ends { earlier: Account, later: List<u8> }

// It hasn't been finished, and each byte so far is in a piece, in a mark or still unsettled.
pub spec fn Scanner.is_open(self) -> Bool { @cut_off_label is none and @is_in_step(@offset) }

pub fn Scanner.new(offset: Size) -> Scanner {
  claim result.is_open() and result.fed_to() == offset

  // From the start of a recording, its outlook is the plain reading.
  claim if offset == 0 {
    every later: Later {
      result.outlook(Account {}, later.bytes) == plain.entries_of(later.bytes)
    }
  }

  scanner = Scanner { timeline: Timeline { offset }, offset }
  proof if offset == 0 { starts_as_plain(scanner) }
  scanner
}

// Where in the recording the next part has to begin.
pub fn Scanner.position(self) -> Size {
  claim result == @fed_to()

  sums.of_sizes(@offset, @unread.size)
}

pub spec fn Scanner.fed_to(self) -> Int { @offset + @unread.size }

pub fn Scanner.event_count(self) -> Size { @timeline.events.size }

// Scans the next part of the recording.
pub fn Scanner.feed(edit self, input: [u8]) {
  proved require @is_open()
  claim @is_open() and leads_to(old self, input, self)
  claim @fed_to() == (old self).fed_to() + input.size

  // No bytes stop it, even if it's a preview's and started in the middle of the recording.
  claim terminates
  claim never panics except [sums.of_sizes, sums.of_counts, Airtime.add]

  var at: Size = 0
  if not @unread.is_empty() {
    earlier = @unread.size
    joined = concat([replace(edit @unread, []), input.first_items(labels.max_block_size)])
    spec before = self
    used = @scan(joined, false)
    proof scans_on(before, joined, used, self, input[joined.size - earlier..])
    prove joined + input[joined.size - earlier..] == old @unread + input
    if used < earlier {
      // The block is still incomplete, so that was all of the input.
      @unread.extend(joined[used..])
      return
    }

    at = used - earlier
  }

  at += @scan(input[at..], false)
  @unread.extend(input[at..])
}

// Settles what's left once the recording has ended, and returns the last events.
pub fn Scanner.finish(take self) -> List<Event> {
  proved require @is_open()
  claim every earlier: Account { entered(earlier, result) == @outlook(earlier, []) }

  spec start = self
  rest = replace(edit @unread, [])
  _ = @scan(rest, true)
  spec scanned = self
  prove every earlier: Account {
    start.outlook(earlier, []) == @account_with(earlier, labels.Layers {})
  } by {
    is_as_good_there(Ends { earlier, later: [] }, start, rest, self, [], true)
  }

  var found = List<frames.Piece>()
  @frame_scanner.finish(edit found)
  @timeline.add_all(found)
  spec added = @timeline
  @timeline.apply_marks()
  prove every account: Account {
    @timeline.reading(account)
      == scanned.timeline.outlook(scanned.setting(account, labels.Layers {}))
  } by {
    follows_there(scanned.setting(account, labels.Layers {}), scanned.timeline, found, added)
    same_outlook_there(Setting { account, marks: [], parts: [] }, added, @timeline)
  }

  @timeline.lose_label()
  @timeline.close_gap(false)
  if @cut_off_label.take() is some(notice) { @timeline.emit(:notice(notice)) }
  @take_events()
}

// Returns the events since the last call.
pub fn Scanner.take_events(edit self) -> List<Event> {
  claim @is_open() == (old self).is_open() and @fed_to() == (old self).fed_to()
  claim every account: Account {
    entered(account, result) == (old self).timeline.added_to(account)
  }

  claim every earlier: Account {
    every later: Later {
      @outlook(entered(earlier, result), later.bytes) == (old self).outlook(earlier, later.bytes)
    }
  }

  @timeline.flush_airtime()
  replace(edit @timeline.events, [])
}

// The frames that it has settled, but that aren't in any event that has been taken.
pub fn Scanner.pending(self) -> Airtime {
  var sum = @timeline.airtime
  if @timeline.doubted is some(held) { sum.add(held) }
  for event in @timeline.events {
    if event is :frames(airtime) { sum.add(airtime) }
  }

  sum
}

// The duration of each frame that feeding it this input would settle, and with `is_end`, finishing
// it too. Those give only sums, and are much faster.
pub fn Scanner.durations(self, input: [u8], is_end: Bool) -> List<Int> {
  proved require @is_open()

  var frame_scanner = copy @frame_scanner, found = List<frames.Piece>(), durations = List<Int>()

  // These runs are too short for two frames, so each chain has just one.
  for run in @audio_in(input, is_end).chunks(2 * header_size - 1) {
    frame_scanner.feed(run, Shortcut {}, edit found)
    add_durations(edit durations, found)
    found.clear()
  }

  if is_end { frame_scanner.finish(edit found) }
  add_durations(edit durations, found)
  durations
}

fn Scanner.audio_in(self, input: [u8], is_end: Bool) -> List<u8> {
  bytes = concat([@unread, input])
  var label_scanner = copy @label_scanner, rest = bytes[..], audio = List<u8>()
  while label_scanner.next(rest, is_end) is some(piece) {
    decreases label_scanner.steps_left(rest.size)

    if piece is :audio(size) { audio.extend(rest[..size]) }
    rest = rest[piece.size()..]
  }

  audio
}

fn add_durations(edit durations: List<Int>, pieces: [frames.Piece]) {
  for piece in pieces {
    match piece {
      :frame(header) => durations.push(header.ticks)
      :chain(chain) => durations.push(chain.ticks)
      :junk(_) | :cut_off(_) => {}
    }
  }
}

// Returns how many bytes it used.
fn Scanner.scan(edit self, input: [u8], is_end: Bool) -> Size {
  proved require @is_open()
  claim 0 <= input.size - result < labels.max_block_size
  claim if is_end { result == input.size } else { @is_open() }
  claim @offset == old @offset + result and @unread == old @unread
  claim is_as_good(old self, input, self, input[result..], is_end)

  var used: Size = 0, pieces = List<labels.Piece>(), finder = shortcuts.Finder.new(batch_size / 2)
  pieces.reserve(batch_size)
  while used < input.size {
    invariant pieces.is_empty() and finder.runs.is_empty() and finder.is_ready_for(input)
    invariant used <= input.size and @offset == old @offset + used and @unread == old @unread
    invariant @is_open() or (is_end and used == input.size)
    invariant is_as_good(old self, input, self, input[used..], is_end)
    decreases @label_scanner.steps_left(input.size - used)

    // The label scanner goes ahead, so that several runs can be hopped through together.
    var end = used
    spec start = self
    spec var before = @label_scanner
    proof labels.none_come_first(before, input[used..], is_end)
    while pieces.size < batch_size and @label_scanner.next(input[end..], is_end) is some(piece) {
      invariant end == used + labels.size_of(pieces) and end <= input.size
      invariant finder.is_ready_for(input) and finder.runs == runs_in(input[used..], pieces)
      invariant before.steps_left(input.size - end) + pieces.size
        <= start.label_scanner.steps_left(input.size - used)
      invariant before == @label_scanner
      invariant labels.come_first(start.label_scanner, input[used..], is_end, pieces, before)
      invariant if pieces.is_empty() { before == start.label_scanner }
      invariant every k in 0..pieces.size {
        if pieces[k] is :cut_off(_) { k == pieces.size - 1 and is_end and end == input.size }
      }

      proof runs_grow(input[used..], pieces, piece)
      proof labels.comes_next(
        start.label_scanner,
        input[used..],
        is_end,
        pieces,
        before,
        piece,
        @label_scanner,
      )
      spec before = @label_scanner
      size = piece.size()
      if piece is :audio(_) { finder.add_run(input, end, end + size) }
      pieces.push(piece)
      end += size
    }

    if pieces.is_empty() { break }
    finder.hop(input)
    spec ahead = self
    @add_pieces(input[used..], pieces, finder.shortcuts)
    proof scans_batch(start, input[used..], is_end, pieces, ahead, self)
    used = end
    pieces.clear()
    finder.clear()
  }

  used
}

// The input begins with the pieces, and each that's audio has a shortcut.
fn Scanner.add_pieces(edit self, input: [u8], pieces: [labels.Piece], by_run: [Shortcut]) {
  proved require @is_open() and are_true_of(by_run, runs_in(input, pieces))
  proved require labels.size_of(pieces) <= input.size
  proved require every k in 0..pieces.size - 1 { pieces[k] is not :cut_off(_) }
  claim @is_open() or pieces.last() is some(:cut_off(_))
  claim @offset == old @offset + labels.size_of(pieces)
  claim @label_scanner == old @label_scanner and @unread == old @unread
  claim has_added(old self, pieces, input, self, [], [])

  var rest = input, run = 0, found = List<frames.Piece>()
  for at, piece in pieces {
    // With the pieces that are left, it would end as it would have with all of them.
    invariant has_added(old self, pieces, input, self, pieces[at..], rest)
    invariant 0 <= run <= by_run.size and are_true_of(by_run[run..], runs_in(rest, pieces[at..]))
    invariant @is_open() or (at > 0 and pieces[at - 1] is :cut_off(_))
    invariant labels.size_of(pieces[at..]) <= rest.size

    spec before = self
    size = piece.size()
    match piece {
      :audio(_) => {
        @add_run(rest[..size], by_run[run], edit found)
        run += 1
      }
      :label(block) => @mark(size, :title(block.title))
      :repeat(_) => @mark(size, :repeat)
      :missing => @mark(0, :missing)
      :cut_off(_) => @cut_off_label = Notice { offset: @offset, kind: :ends_mid_label(size) }
    }

    prove has_added_one(before, piece, rest, self)
    @offset = sums.of_sizes(@offset, size)
    proof adds_one_more(old self, pieces, input, before, pieces[at..], rest, self)
    rest = rest[size..]
  }
}

// `found` is only scratch space.
inline fn Scanner.add_run(
  edit self,
  run: [u8],
  shortcut: Shortcut,
  edit found: List<frames.Piece>,
) {
  proved require @is_open() and shortcut.is_true_of(run)
  claim @is_in_step(@offset + run.size) and has_added_one(old self, :audio(run.size), run, self)

  found.clear()
  @frame_scanner.feed(run, shortcut, edit found)
  @timeline.add_all(found)
}

fn Scanner.mark(edit self, size: Size, take label: Label) {
  spec added = Mark { offset: old @offset, size, label: old label }.exact()
  proved require @is_open()
  claim @is_in_step(@offset + size)
  claim every sides: Sides {
    @account_with(sides.earlier, sides.later)
      == (old self).account_with(sides.earlier, sides.later.behind_mark(added))
  }

  @timeline.marks.push_back(Mark { offset: @offset, size, label })
  proof mark_waits((old self).timeline.waiting(), @timeline.offset, added)
}
