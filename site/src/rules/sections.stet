// Divides a page count into signatures.
import ./folding { Format }
import ./job { Job, Leftovers }

// The formats of a job's signatures, in the order that they're put together.
pub fn formats_for(job: Job, full: Format) -> List<Format> {
  spec blanks = result.sum(format => format.pages) - job.pages
  claim 0 <= blanks < if job.leftovers == :fewest_blanks { 4 } else { full.pages }
  claim every format in result { format.pages <= full.pages }

  // Every signature that the pages can fill is a full one. Those for the pages that are left go
  // together, where they were asked for.
  spec filled = (job.pages + 3) / full.pages
  spec left = job.pages - filled * full.pages
  spec extra = result.size - filled
  spec start = match job.placement {
    :first => 0
    :middle if filled == 1 => 1
    :middle => filled / 2
    :last => result.size - extra
  }

  claim if left > 0 { extra > 0 } else { extra == 0 }
  claim every i, format in result { format == full or start <= i < start + extra }

  // "Midway" never makes them the cover of a book that has a full signature.
  claim if job.placement == :middle and filled > 0 { result[0] == full }

  // "All on one sheet" gives them one signature, the smallest that will do.
  claim if job.leftovers == :one_sheet and left > 0 {
    extra == 1 and every format: Format {
      (format.pages >= left) == (format.pages >= result[start].pages)
    }
  }

  // "Fewest blanks" gives them short signatures, each smaller than the one before it.
  claim if job.leftovers == :fewest_blanks {
    every i in start..start + extra {
      result[i].pages < if i == start { full.pages } else { result[i - 1].pages }
    }
  }

  needed = job.pages.ceil_div(4) * 4
  full_count = needed / full.pages
  before = match job.placement {
    :first => 0
    :middle if full_count == 1 => 1
    :middle => full_count / 2
    :last => full_count
  }

  short = short_formats(needed % full.pages, job.leftovers)
  List.filled(before, full) + short + List.filled(full_count - before, full)
}

// The signatures for the pages that don't fill a full one. Those come in fours.
table short_formats(pages: Int, leftovers: Leftovers) -> List<Format> {
  0        | _              => []
  4        | _              => [:four]
  8        | _              => [:eight]
  12       | :fewest_blanks => [:eight, :four]
  12 or 16 | _              => [:sixteen]
  20       | :fewest_blanks => [:sixteen, :four]
  24       | :fewest_blanks => [:sixteen, :eight]
  28       | :fewest_blanks => [:sixteen, :eight, :four]
  _        | _              => [:thirty_two]
}

// Each signature costs plates and setup, so a customer is never sold one more than is needed. No
// other way to make a book of the same length has fewer.
pub proof fn has_fewest_signatures(job: Job, full: Format, other: [Format]) {
  spec ours = formats_for(job, full)

  require every format in other { format.pages <= full.pages }
  require other.sum(format => format.pages) == ours.sum(format => format.pages)

  claim ours.size <= other.size

  needs_at_least(other, full)
  prove ours.size == fewest_for(ours.sum(format => format.pages), full) by { cases full }
}

// One signature for each full one's worth of pages, and one for each binary digit of the rest.
spec fn fewest_for(pages: Int, full: Format) -> Int {
  rest = pages % full.pages
  pages / full.pages + rest / 16 + rest % 16 / 8 + rest % 8 / 4
}

proof fn needs_at_least(formats: [Format], full: Format) {
  require every format in formats { format.pages <= full.pages }
  claim formats.size >= fewest_for(formats.sum(format => format.pages), full)

  if formats.last() is some(last) {
    spec earlier = formats[..formats.size - 1]
    needs_at_least(earlier, full)
  }
}
