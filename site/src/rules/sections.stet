// Divides a page count into signatures.
import ./folding { Format }
import ./job { Job, Leftovers }

// The formats of a job's signatures, in the order that they're put together.
pub fn formats_for(job: Job, full: Format) -> List<Format> {
  spec blanks = result.sum(format => format.pages) - job.pages
  claim 0 <= blanks < if job.leftovers == :fewest_blanks { 4 } else { full.pages }
  claim every format in result { format.pages <= full.pages }

  needed = job.pages.ceil_div(4) * 4
  full_count = needed / full.pages
  before = match job.placement {
    :first => 0
    :middle => full_count / 2
    :last => full_count
  }

  short = short_formats(needed % full.pages, job.leftovers)
  List.filled(before, full) + short + List.filled(full_count - before, full)
}

// The signatures for the pages that don't fill a full one. Those come in fours.
table short_formats(pages: Int, leftovers: Leftovers) -> List<Format> {
  0        | _              => []
  4        | _              => [:four]
  8        | _              => [:eight]
  12       | :fewest_blanks => [:eight, :four]
  12 or 16 | _              => [:sixteen]
  20       | :fewest_blanks => [:sixteen, :four]
  24       | :fewest_blanks => [:sixteen, :eight]
  28       | :fewest_blanks => [:sixteen, :eight, :four]
  _        | _              => [:thirty_two]
}
