// A plan is a way to make a job that the bindery will accept. Its parts, in plan/, choose the
// binding, place the cover and the blanks, name the pages and work out their creep.
import ./book { Book, Spot }
import ./folding { Format }
import ./folio { Folio }
import ./imposition
import ./job { Job, most_pages }
import ./sections
import ./shop { Binding }
import ./signature { Signature }

part plan/choosing, plan/positions, plan/blanks, plan/names, plan/creep

pub type Plan { pub readonly job: Job, pub readonly book: Book }
  // No plan is too thin or too thick for its binding, counting its blanks and a stapled cover.
  claim @job.binding.thinnest
    <= @book.page_count / 2 * @job.paper.caliper + 2 * @job.nested_cover()
    <= @job.binding.thickest
  // It has room for all of the customer's pages, and is put together as its binding needs.
  claim @book.page_count >= @job.pages and @book.assembly == @job.binding.assembly
  // Each signature fits on the press sheet, and has no more folds than the paper can take.
  claim every signature in @book.signatures {
    @job.sheet.holds(signature.format, @job.size, @job.binding)
      and signature.format.pages <= @job.paper.largest.pages
  }
  // Its pages are divided as the job asks, so all that `formats_for` claims is true of its book.
  claim @book.signatures.map(signature => signature.format)
    == sections.formats_for(@job, full_format(@job))

// A plan's numbers are small, so no sum over its signatures can overflow.
pub proof fn Plan.is_small(self) {
  claim @book.page_count <= 2 * most_pages and @book.signatures.size <= most_pages
  claim every it in @book.signatures {
    1 <= it.first < it.resume <= @book.page_count and @copies_per_sheet(it.format) >= 1
  }

  prove @book.page_count
    == sections.formats_for(@job, full_format(@job)).sum(format => format.pages)
}

// The thickness of the closed book at its spine. Only a stapled book counts its cover.
pub fn Plan.thickness(self) -> Int {
  claim result
    == @book.signatures.sum(it => it.format.leaves()) * @job.paper.caliper + 2 * @job.nested_cover()
  claim @job.binding.thinnest <= result <= @job.binding.thickest

  @book.page_count / 2 * @job.paper.caliper + 2 * @job.nested_cover()
}

// A signature is printed as many times as it fits on the press sheet, which is then cut apart.
pub fn Plan.copies_per_sheet(self, format: Format) -> Int {
  claim (result >= 1) == @job.sheet.holds(format, @job.size, @job.binding)

  @job.sheet.copies_of(format, @job.size, @job.binding)
}
