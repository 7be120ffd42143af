// Reads a recording into a timer, and tells its notices as they come.
//
// Most of the time goes on the kernel's copying, so a large file is read on all cores. Each core
// previews a segment, and the timer adopts the previews in order. It scans for itself whatever it
// can't adopt, so the answer is always that of one pass from the start.

import cores
import io
import system
import ./ledger { Ticks }
import ./notices { Teller }
import ./plain
import ./scanner { Scanner }
import ./timer { Preview, Timed, Timer }

// The runtime enlarges a busy pipe to twice this. A read that emptied it would often leave this
// program asleep until the writer woke.
const pipe_chunk_size = 128 << 10

// These change only the speed and the memory.
pub data Tuning {
  // It stays in a core's cache, and holds the longest interval and two of the largest frames.
  chunk_size: Size = 128 << 10,
  min_segment_chunks: Size = 16,
  max_segment_chunks: Size = 384,

  // A preview stops once it has this many, so that heavy damage can't fill the memory.
  max_events: Size = 4096,
}

// Reads standard input if there's no path. It keeps a logbook if it's given the boundaries for one.
pub fn time(path: Path?, edit teller: Teller, boundaries: [Ticks]? = none) -> Timed {
  // If nothing changes a file meanwhile, what's found is the plain reading's account of all of it.
  claim never uses files except [files.read]
  claim every contents: List<u8> {
    if succeeds and path is some(name) and io.holds(name.display(), contents) {
      result.findings.account() == plain.account_of(contents)
    }
  }

  claim if succeeds and boundaries is not none {
    result.logbook?.airtime() == result.findings.ledger.total.plain()
  }

  // The teller gets all of the recording's notices.
  claim if succeeds {
    teller.has_counted(old teller, result.findings.account().notices)
      and teller.has_marked_losses(old teller)
  }

  opened: io.File? = if path is some(name) { io.open(name) } else { io.open_stdin() }
  timer = match take opened {
    some(file) => read_file(file, Tuning {}, edit teller, boundaries)
    none => read_stdin(edit teller, boundaries)
  }

  var timed = timer.finish()
  teller.tell(timed.findings.take_notices())
  timed
}

// The teller has had just the notices that have been taken from the timer.
spec fn has_told(before: Teller, timer: Timer, after: Teller) -> Bool {
  after.has_counted(before, timer.findings.taken()) and after.has_marked_losses(before)
}

// If nothing has changed the file, it has these bytes at that offset.
spec fn is_in_file(name: Str, bytes: [u8], offset: Int) -> Bool {
  every contents: List<u8> {
    if io.holds(name, contents) { bytes.is_empty() or appears_at(contents, bytes, offset) }
  }
}

fn read_file(
  take file: io.File,
  tuning: Tuning,
  edit teller: Teller,
  boundaries: [Ticks]?,
) -> Timer {
  spec name = (old file).name
  claim every contents: List<u8> {
    if succeeds and io.holds(name, contents) { result.fed == contents }
  }

  claim if succeeds { has_told(old teller, result, teller) }
  claim if succeeds { result.has_logbook() == (boundaries is not none) }

  stat = file.stat()
  if stat.kind is :file and stat.size > 2 * tuning.min_segment_chunks * tuning.chunk_size {
    read_on_all_cores(file, file.size(), tuning, edit teller, boundaries)
  } else {
    read_in_order(file.into_reader(), edit teller, boundaries)
  }
}

fn read_in_order(
  take reader: io.Reader,
  edit teller: Teller,
  boundaries: [Ticks]? = none,
) -> Timer {
  spec name = (old reader).name
  proved require reader.position() == 0 and reader.end == system.no_limit
  claim every contents: List<u8> {
    if succeeds and io.holds(name, contents) { result.fed == contents }
  }

  claim if succeeds { has_told(old teller, result, teller) }
  claim if succeeds { result.has_logbook() == (boundaries is not none) }

  var timer = Timer.new(boundaries)
  while reader.fill(1) > 0 {
    invariant reader.name == name
      and reader.end == system.no_limit
      and timer.fed.size == reader.position()
    invariant is_in_file(name, timer.fed, 0)
    invariant has_told(old teller, timer, teller)

    timer.feed(reader.buffered())
    reader.skip(reader.buffered().size)
    teller.tell(timer.take_notices())
  }

  timer
}

// An io.Reader would take at most 64 KiB from a pipe at a time.
fn read_stdin(edit teller: Teller, boundaries: [Ticks]? = none) -> Timer {
  claim if succeeds { has_told(old teller, result, teller) }
  claim if succeeds { result.has_logbook() == (boundaries is not none) }

  var timer = Timer.new(boundaries), buffer = List.filled(pipe_chunk_size, u8(0))
  loop {
    match Stdin.read_into(edit buffer) {
      :ok(size) => timer.feed(buffer[..size])
      :closed => return timer
      :failed(reason) => fail stdin_error(reason)
      :timed_out => fail stdin_error(:busy)
      :canceled => fail stdin_error(:canceled)
      :malformed => fail stdin_error(:other)
    }

    teller.tell(timer.take_notices())
  }
}

fn stdin_error(reason: system.FsError) -> io.Error { io.Error { path: "standard input", reason } }

type Segment { start: Size, end: Size }

// What the cores hand on from each segment to the next.
type Progress { timer: Timer, teller: Teller }

fn read_on_all_cores(
  file: io.File,
  size: Size,
  tuning: Tuning,
  edit teller: Teller,
  boundaries: [Ticks]? = none,
) -> Timer {
  claim if succeeds {
    is_in_file(file.name, result.fed, 0) and result.fed.size == size
  }

  claim if succeeds { has_told(old teller, result, teller) }
  claim if succeeds { result.has_logbook() == (boundaries is not none) }

  core_count = cores.count()
  (whole, _) = cores.fold_stream(
    Segment { start: 0, end: size },
    (edit rest) => rest.split_off_first(core_count, tuning),
    :in_order,
    Progress { timer: Timer.new(boundaries), teller },
    // After a failed read, the timer tries the segment itself, and fails in the right place.
    (take segment) => (segment, preview(file, segment, tuning) catch _ { none }),
    (edit progress, take previewed) => {
      (segment, found) = take previewed
      if take found is some(ahead) { progress.timer.adopt(ahead) }
      catch_up(edit progress.timer, edit progress.teller, file, segment.end, tuning)
    },
  )

  teller = take whole.teller
  take whole.timer
}

// The segments get smaller toward the end, so that the cores finish together.
fn Segment.split_off_first(edit self, core_count: Int, tuning: Tuning) -> Segment? {
  claim @end == old @end
  claim if result is some(first) {
    first.end == @start
  } else {
    self == old self and @start == @end
  }

  if @start == @end { return none }
  share = (@end - @start) / tuning.chunk_size / (2 * core_count)
  size = share.clamp(tuning.min_segment_chunks, tuning.max_segment_chunks) * tuning.chunk_size
  first = Segment { start: @start, end: min(@start + size, @end) }
  @start = first.end
  first
}

// Finds the labels and the frames in the chunk before the segment, and scans on from there.
fn preview(file: io.File, segment: Segment, tuning: Tuning) -> Preview? {
  claim if succeeds and result is some(ahead) {
    is_in_file(file.name, ahead.part, ahead.before.fed_to())
  }

  var buffer = List.filled(tuning.chunk_size, u8(0))
  var scanner = Scanner.new(max(segment.start - tuning.chunk_size, 0))
  if segment.start > 0 {
    size = read_chunk(file, scanner.position(), segment.start, edit buffer)
    scanner.feed(buffer[..size])

    // The timer knows where such a long stretch of junk began, so it would never agree.
    if not scanner.take_events().any(event => event is :frames(_)) { return none }
  }

  var ahead = Preview.new(scanner)
  while ahead.after.position() < segment.end and ahead.after.event_count() < tuning.max_events {
    size = read_chunk(file, ahead.after.position(), segment.end, edit buffer)
    ahead.feed(buffer[..size])
  }

  ahead
}

fn catch_up(edit timer: Timer, edit teller: Teller, file: io.File, end: Size, tuning: Tuning) {
  spec start = (old timer).fed.size
  claim (old timer).fed.is_prefix_of(timer.fed) and timer.has_logbook() == (old timer).has_logbook()
  claim if succeeds {
    timer.fed.size == end and is_in_file(file.name, timer.fed[start..], start)
  }

  claim teller.has_marked_losses(old teller)
  claim teller.damage_count - notices.damage_in(timer.findings.taken())
    == (old teller).damage_count - notices.damage_in((old timer).findings.taken())

  teller.tell(timer.take_notices())
  var buffer = List.filled(min(tuning.chunk_size, end - timer.position()), u8(0))
  while timer.position() < end {
    size = read_chunk(file, timer.position(), end, edit buffer)
    timer.feed(buffer[..size])
    teller.tell(timer.take_notices())
  }
}

// Returns the chunk's size. Fails as an io.Reader does if the file has become shorter.
fn read_chunk(file: io.File, at: Size, end: Size, edit buffer: [u8]) -> Size {
  claim if succeeds {
    result <= min(buffer.size, end - at) and is_in_file(file.name, buffer[..result], at)
  }

  size = min(buffer.size, end - at)
  if file.read_at(at, edit buffer[..size]) < size { fail file.error(:busy) }
  size
}
