// Watches how often the jobs meet the same series. Each job pays about 1 KB for every series that
// it meets, so a plan that scatters a series' rows among many jobs has to be given up.

pub locked port Census = Count

// `spare` is how many repeats are too few to matter.
pub port type Count { spare: Size, names: Set<u64> = Set(), meetings: Size = 0 }

// Once there's a repeat for this much input, they cost more time than reading it again would.
const bytes_per_repeat = 8 * 1024

// A cut between jobs is expected to split a series or two.
pub fn Count.new(jobs: Size, bytes: Size) -> Count {
  Count { spare: 2 * jobs + bytes / bytes_per_repeat }
}

pub data Scattered {}

// Takes the hashes of the names that one job has just met for the first time.
pub fn Count.add(edit self, names: [u64]) fails Scattered {
  @names.extend(names)
  @meetings += names.size
  if @meetings - @names.size > @names.size / 2 + @spare { fail Scattered {} }
}
