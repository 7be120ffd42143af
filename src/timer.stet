// Scans a recording, and enters what it finds in the ledger.

import ./findings { Findings }
import ./ledger { Airtime }
import ./logbook { Logbook }
import ./notices { Notice }
import ./plain { Account, Later }
import ./scanner { Scanner, leads_to }
import ./sums

pub type Timer {
  scanner: Scanner = Scanner.new(0),
  pub readonly findings: Findings,
  pub readonly fed: ProofOnly<List<u8>> = proof_only([]),  // With the parts that it has adopted.
}
  // However the recording goes on, the timer will end with the plain reading's account of it.
  claim is_on_course(@scanner, @findings.account(), @fed)
  claim @scanner.is_open() and @scanner.fed_to() == @fed.size

spec fn is_on_course(source: Scanner, so_far: Account, fed: [u8]) -> Bool {
  every later: Later {
    source.outlook(so_far, later.bytes) == plain.entries_of(fed + later.bytes)
  }
}

pub fn Timer.new(take book: Logbook? = none) -> Timer {
  proved require logbook.is_unused(book)
  claim result.fed.is_empty()

  Timer { findings: Findings.new(book) }
}

pub fn Timer.position(self) -> Size {
  claim result == @fed.size

  @scanner.position()
}

// Scans the next part of the recording.
pub fn Timer.feed(edit self, input: [u8]) {
  claim @fed == old @fed + input
  claim terminates
  claim never panics except [sums.of_sizes, sums.of_counts, Airtime.add]

  // Feeding gives only sums of frames. If those pass a boundary, the input is scanned again to find
  // it, and that takes the scanner as it was. Without a logbook there are none, so no copy is made.
  before: Scanner? = if @findings.logbook is none { none } else { @scanner }
  @scanner.feed(input)
  if before is some(start) and @findings.has_boundary_between(start, @scanner) {
    @findings.find_boundaries(start, input, false)
  }

  @fed = proof_only(@fed + input)
  enter_events(edit @scanner, edit @findings)
}

// Another scanner, before and after it was fed a part of the recording.
pub type Preview {
  pub readonly before: Scanner,
  pub readonly after: Scanner,
  pub readonly part: ProofOnly<List<u8>> = proof_only([]),
}
  claim leads_to(@before, @part, @after)
  claim @after.is_open() and @after.fed_to() == @before.fed_to() + @part.size

pub fn Preview.new(take start: Scanner) -> Preview {
  proved require start.is_open()
  claim result.before == start and result.part.is_empty()

  Preview { before: start, after: start }
}

pub fn Preview.feed(edit self, input: [u8]) {
  claim identical(@before, old @before) and @part == old @part + input

  @after.feed(input)
  @part = proof_only(@part + input)
}

// Skips over the previewed part if that scanner began it just as this one would, and otherwise does
// nothing. It can't skip a boundary, since it takes the bytes to find one.
pub fn Timer.adopt(edit self, take preview: Preview) {
  // Either way the timer stays on course, so it ends as one pass over the same bytes would.
  claim @fed
    == if preview.before == old @scanner
        and not (old @findings).has_boundary_between(preview.before, preview.after) {
          old @fed + preview.part
        } else {
          old @fed
        }

  claim terminates
  claim never panics except [Airtime.add]

  if preview.before != @scanner or @findings.has_boundary_between(preview.before, preview.after) {
    return
  }

  proof scanner.leads_from_an_equal(@scanner, preview.before, preview.part, preview.after)
  @fed = proof_only(@fed + preview.part)
  @scanner = take preview.after
  enter_events(edit @scanner, edit @findings)
}

// Settles what's left, once the recording has ended.
pub fn Timer.finish(take self) -> Findings {
  // The plays, the sums and the notices are exactly those of the plain reading.
  claim result.account() == plain.account_of(@fed)
  claim terminates
  claim never panics except [sums.of_sizes, sums.of_counts, Airtime.add]

  size = @position()
  var found = take @findings
  found.find_boundaries(@scanner, [], true)
  found.enter((take @scanner).finish())
  found.check_start(size)
  found
}

// Returns the notices since the last call.
pub fn Timer.take_notices(edit self) -> List<Notice> {
  claim @fed == old @fed
  claim @findings.taken() == (old @findings).taken() + result.map(notice => notice.plain())

  @findings.take_notices()
}

fn enter_events(edit source: Scanner, edit found: Findings) {
  claim source.is_open() == (old source).is_open() and source.fed_to() == (old source).fed_to()
  claim every later: Later {
    source.outlook(found.account(), later.bytes)
      == (old source).outlook((old found).account(), later.bytes)
  }

  found.enter(source.take_events())
}
