// The sums that only a vast input could overflow. They're here so that the timer's claims can allow
// their guards and no others.

// It would take a recording of 64 PiB.
pub inline fn of_sizes(size: Size, more: Size) -> Size { size + more }

// It would take over 13 TiB in a single run of audio.
pub inline fn of_counts(count: Int, more: u32) -> Int { count + more }
