// Runs the label scanner and the frame scanner, one on top of the other, and lists what they find.

part timeline, proofs/scanner, proofs/timeline

import ./frame_header { max_frame_size }
import ./frames
import ./labels
import ./ledger { Airtime, Title }
import ./notices { Notice }
import ./plain { Account, Part, Reading }
import ./shortcuts { Shortcut }

// How many pieces the label scanner may be ahead by. About half are runs of audio.
const batch_size = 40

// It keeps no totals, only what the last few labels and frames left it with. So scanners that start
// at different places in a recording usually come to be equal.
pub type Scanner {
  label_scanner: labels.Scanner = labels.Scanner.new(),
  frame_scanner: frames.Scanner = frames.Scanner.new(),
  timeline: Timeline,
  offset: Size,           // How far the label scanner has got in the recording.
  unread: List<u8> = [],  // What's been fed from there on, which may be the start of a block.
  cut_off_label: Notice? = none,
}

pub fn Scanner.new(offset: Size) -> Scanner { Scanner { timeline: Timeline { offset }, offset } }

// Where in the recording the next part has to begin.
pub fn Scanner.position(self) -> Size { @offset + @unread.size }

pub fn Scanner.event_count(self) -> Size { @timeline.events.size }

// Scans the next part of the recording.
pub fn Scanner.feed(edit self, input: [u8]) {
  var at: Size = 0
  if not @unread.is_empty() {
    earlier = @unread.size
    joined = concat([replace(edit @unread, []), input.first_items(labels.max_block_size)])
    used = @scan(joined, false)
    if used < earlier {
      // The block is still incomplete, so that was all of the input.
      @unread.extend(joined[used..])
      return
    }

    at = used - earlier
  }

  at += @scan(input[at..], false)
  @unread.extend(input[at..])
}

// Settles what's left, once the recording has ended.
pub fn Scanner.finish(edit self) {
  rest = replace(edit @unread, [])
  _ = @scan(rest, true)
  var found = List<frames.Piece>()
  @frame_scanner.finish(edit found)
  @timeline.add_all(found)
  @timeline.apply_marks()
  @timeline.close_gap(false)
  if @cut_off_label.take() is some(notice) { @timeline.emit(:notice(notice)) }
}

// Returns the events since the last call.
pub fn Scanner.take_events(edit self) -> List<Event> {
  @timeline.flush_airtime()
  replace(edit @timeline.events, [])
}

// Returns how many bytes it used. The rest is less than one label block.
fn Scanner.scan(edit self, input: [u8], is_end: Bool) -> Size {
  var used: Size = 0, pieces = List<labels.Piece>(), finder = shortcuts.Finder.new(batch_size / 2)
  pieces.reserve(batch_size)
  while used < input.size {
    invariant pieces.is_empty() and finder.runs.is_empty() and finder.is_ready_for(input)

    // The label scanner goes ahead, so that several runs can be hopped through together.
    var end = used
    while pieces.size < batch_size and @label_scanner.next(input[end..], is_end) is some(piece) {
      invariant end == used + labels.size_of(pieces) and end <= input.size
      invariant finder.is_ready_for(input) and finder.runs == runs_in(input[used..], pieces)

      proof runs_grow(input[used..], pieces, piece)
      size = piece.size()
      if piece is :audio(_) { finder.add_run(input, end, end + size) }
      pieces.push(piece)
      end += size
    }

    if pieces.is_empty() { break }
    finder.hop(input)
    @add_pieces(input[used..], pieces, finder.shortcuts)
    used = end
    pieces.clear()
    finder.clear()
  }

  used
}

// The input begins with the pieces, and each that's audio has a shortcut.
fn Scanner.add_pieces(edit self, input: [u8], pieces: [labels.Piece], by_run: [Shortcut]) {
  proved require are_true_of(by_run, runs_in(input, pieces))

  var rest = input, run = 0, found = List<frames.Piece>()
  for at, piece in pieces {
    invariant 0 <= run <= by_run.size and are_true_of(by_run[run..], runs_in(rest, pieces[at..]))
    invariant found.is_empty()

    size = piece.size()
    match piece {
      :audio(_) => {
        @frame_scanner.feed(rest[..size], by_run[run], edit found)
        @timeline.add_all(found)
        found.clear()
        run += 1
      }
      :label(block) => @mark(size, :title(block.title))
      :repeat(_) => @mark(size, :repeat)
      :missing => @mark(0, :missing)
      :cut_off(_) => @cut_off_label = Notice { offset: @offset, kind: :ends_mid_label(size) }
    }

    rest = rest[size..]
    @offset += size
  }
}

fn Scanner.mark(edit self, size: Size, take label: Label) {
  @timeline.marks.push_back(Mark { offset: @offset, size, label })
}
