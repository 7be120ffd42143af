// Scans a recording, and enters what it finds in the ledger.

import ./findings { Findings }
import ./ledger { Airtime, Ticks }
import ./logbook { Logbook, Stretch, has_frames }
import ./notices { Notice }
import ./plain { Account, Later }
import ./scanner { Scanner, leads_to }
import ./sums

pub type Timer {
  scanner: Scanner = Scanner.new(0),
  pub readonly findings: Findings,
  logbook: Logbook?,                                       // Only a listed recording has one.
  pub readonly fed: ProofOnly<List<u8>> = proof_only([]),  // With the parts that it has adopted.
}
  // However the recording goes on, the timer will end with the plain reading's account of it.
  claim is_on_course(@scanner, @findings.account(), @fed)
  claim @scanner.is_open() and @scanner.fed_to() == @fed.size

  // The logbook has all of the valid frames.
  claim has_frames(@logbook, @findings.ledger.total)

spec fn is_on_course(source: Scanner, so_far: Account, fed: [u8]) -> Bool {
  every later: Later {
    source.outlook(so_far, later.bytes) == plain.entries_of(fed + later.bytes)
  }
}

// It keeps a logbook only if it's given the boundaries for one.
pub fn Timer.new(boundaries: [Ticks]? = none) -> Timer {
  claim result.fed.is_empty() and result.has_logbook() == (boundaries is not none)

  Timer { findings: Findings.new(), logbook: boundaries.map(times => Logbook.new(times)) }
}

pub spec fn Timer.has_logbook(self) -> Bool { @logbook is not none }

pub fn Timer.position(self) -> Size {
  claim result == @fed.size

  @scanner.position()
}

// Scans the next part of the recording.
pub fn Timer.feed(edit self, input: [u8]) {
  claim @fed == old @fed + input and @has_logbook() == (old self).has_logbook()
  claim terminates
  claim never panics except [sums.of_sizes, sums.of_counts, Airtime.add]

  // Feeding gives only sums of frames. If those pass a boundary, the input is scanned again to find
  // it, and that takes the scanner as it was. Without a logbook there are none, so no copy is made.
  before: Scanner? = if @logbook is none { none } else { @scanner }
  @scanner.feed(input)
  if before is some(start)
      and edit @logbook is some(book)
      and book.has_boundary_between(start, @scanner) {
    book.find_boundaries(start, input, false)
  }

  @fed = proof_only(@fed + input)
  enter_events(edit @scanner, edit @findings, edit @logbook)
}

// Another scanner, before and after it was fed a part of the recording.
pub type Preview {
  pub readonly before: Scanner,
  pub readonly after: Scanner,
  pub readonly part: ProofOnly<List<u8>> = proof_only([]),
}
  claim leads_to(@before, @part, @after)
  claim @after.is_open() and @after.fed_to() == @before.fed_to() + @part.size

pub fn Preview.new(take start: Scanner) -> Preview {
  proved require start.is_open()
  claim result.before == start and result.part.is_empty()

  Preview { before: start, after: start }
}

pub fn Preview.feed(edit self, input: [u8]) {
  claim identical(@before, old @before) and @part == old @part + input

  @after.feed(input)
  @part = proof_only(@part + input)
}

fn Timer.has_boundary_in(self, preview: Preview) -> Bool {
  @logbook is some(book) and book.has_boundary_between(preview.before, preview.after)
}

// Skips over the previewed part if that scanner began it just as this one would, and otherwise does
// nothing. It can't skip a boundary, since it takes the bytes to find one.
pub fn Timer.adopt(edit self, take preview: Preview) {
  // Either way the timer stays on course, so it ends as one pass over the same bytes would.
  claim @fed
    == if preview.before == old @scanner and not (old self).has_boundary_in(preview) {
      old @fed + preview.part
    } else {
      old @fed
    }

  claim @has_logbook() == (old self).has_logbook()
  claim terminates
  claim never panics except [Airtime.add]

  if preview.before != @scanner or @has_boundary_in(preview) { return }
  proof scanner.leads_from_an_equal(@scanner, preview.before, preview.part, preview.after)
  @fed = proof_only(@fed + preview.part)
  @scanner = take preview.after
  enter_events(edit @scanner, edit @findings, edit @logbook)
}

pub data Timed { findings: Findings, logbook: Logbook? }

// There are none unless a logbook was kept. The findings are freed, which may hold many plays.
pub fn Timed.into_stretches(take self) -> List<Stretch> {
  if take @logbook is some(book) { book.into_stretches() } else { [] }
}

// Settles what's left, once the recording has ended.
pub fn Timer.finish(take self) -> Timed {
  // The plays, the sums and the notices are exactly those of the plain reading.
  claim result.findings.account() == plain.account_of(@fed)
  claim if @has_logbook() {
    result.logbook?.airtime() == result.findings.ledger.total.plain()
  }

  claim terminates
  claim never panics except [sums.of_sizes, sums.of_counts, Airtime.add]

  size = @position()
  var found = take @findings, book = take @logbook
  if edit book is some(kept) { kept.find_boundaries(@scanner, [], true) }
  found.enter((take @scanner).finish(), edit book)
  found.check_start(size)
  Timed { findings: found, logbook: book }
}

// Returns the notices since the last call.
pub fn Timer.take_notices(edit self) -> List<Notice> {
  claim @fed == old @fed and @has_logbook() == (old self).has_logbook()
  claim @findings.taken() == (old @findings).taken() + result.map(notice => notice.plain())

  @findings.take_notices()
}

fn enter_events(edit source: Scanner, edit found: Findings, edit book: Logbook?) {
  proved require has_frames(book, found.ledger.total)
  claim has_frames(book, found.ledger.total) and (book is none) == (old book is none)
  claim source.is_open() == (old source).is_open() and source.fed_to() == (old source).fed_to()
  claim every later: Later {
    source.outlook(found.account(), later.bytes)
      == (old source).outlook((old found).account(), later.bytes)
  }

  found.enter(source.take_events(), edit book)
}
