// How much teams may keep. Each has a quota, and within that an allowance that's always its own.
// The rest comes out of a limit that all teams share.
import runtime
import serving
import system

// `items` counts the submitted vectors, so it doesn't change as jobs shrink.
pub data Load { jobs: Int, items: Int }

pub fn Load.is_within(self, limit: Load) -> Bool { @jobs <= limit.jobs and @items <= limit.items }

pub const quota = Load { jobs: 10_000, items: 10_000_000 }
pub const allowance = Load { jobs: 100, items: 100_000 }

// What all teams together may keep.
pub data SharedLimit { load: Load }

// With 512 MiB this is just over one team's quota, and takes about a quarter of the memory. That
// leaves as much again for 101 allowances, and room for the jobs that are still shrinking.
pub fn shared_limit_for(memory_bytes: Int) -> SharedLimit {
  mebibytes = memory_bytes >> 20
  SharedLimit { load: Load { jobs: 50 * mebibytes, items: 20_000 * mebibytes } }
}

// In bytes.
pub fn memory_limit() -> Int { runtime.read(:memory_limit) else system.no_limit }

// The store refuses new data once 75% of the memory is in use. This stops short of that, and by
// more for a longer case, so that there's room to read and save those that arrive with it.
pub fn is_memory_short_for(length: Size) -> Bool { serving.lasts_past(72, pages: length / 16) }

// From 75% to 77% of the memory is the store's reserve for small changes. Short cases may have the
// first half, which leaves the rest for logins. This is false with memory to spare, so that they
// don't use up a full disk's reserve.
pub fn may_use_reserve() -> Bool {
  serving.lasts_past(74, pages: 0) and not serving.lasts_past(76, pages: 0)
}
