// A plan is a way to make a job that the bindery will accept.
import ./book { Book, Spot }
import ./folding { Format }
import ./folio { Folio }
import ./imposition
import ./job { Job, most_pages }
import ./sections
import ./shop { Binding }
import ./signature { Signature }

// A separate cover is the sheet before the book's first. Its pages are at the two positions before
// page 1, and the two after the last bound page.
pub const cover_sheet = -1

pub type Plan { pub readonly job: Job, pub readonly book: Book }
  // No plan is too thin or too thick for its binding, counting its blanks and a stapled cover.
  claim @job.binding.thinnest
    <= @book.page_count / 2 * @job.paper.caliper + 2 * @job.nested_cover()
    <= @job.binding.thickest
  // It has room for all of the customer's pages, and is put together as its binding needs.
  claim @book.page_count >= @job.pages and @book.assembly == @job.binding.assembly
  // Each signature fits on the press sheet, and has no more folds than the paper can take.
  claim every signature in @book.signatures {
    @job.sheet.holds(signature.format, @job.size, @job.binding)
      and signature.format.pages <= @job.paper.largest.pages
  }
  // Its pages are divided as the job asks, so all that `formats_for` claims is true of its book.
  claim @book.signatures.map(signature => signature.format)
    == sections.formats_for(@job, full_format(@job))

// A plan's numbers are small, so no sum over its signatures can overflow.
pub proof fn Plan.is_small(self) {
  claim @book.page_count <= 2 * most_pages and @book.signatures.size <= most_pages
  claim every it in @book.signatures {
    1 <= it.first < it.resume <= @book.page_count and @copies_per_sheet(it.format) >= 1
  }

  prove @book.page_count
    == sections.formats_for(@job, full_format(@job)).sum(format => format.pages)
}

pub type Offer = available(Plan) | too_thin(thickness: Int) | too_thick(thickness: Int)

// The largest signature that both the press sheet and the paper allow.
pub fn full_format(job: Job) -> Format {
  claim every format: Format {
    (format.pages <= result.pages)
      == (job.sheet.holds(format, job.size, job.binding)
        and format.pages <= job.paper.largest.pages)
  }

  capacity = job.sheet.capacity(job.size, job.binding)
  if capacity.pages <= job.paper.largest.pages { capacity } else { job.paper.largest }
}

// What the bindery says to this job in the given binding.
pub fn offer(wanted: Job, binding: Binding) -> Offer {
  spec bound = Job { ..wanted, binding }
  spec pages = sections.formats_for(bound, full_format(bound)).sum(format => format.pages)
  spec cover = if binding == :stapled { 2 * wanted.cover.caliper } else { 0 }
  spec judged = pages / 2 * wanted.paper.caliper + cover
  claim match result {
    :available(plan) =>
      plan.job == bound and plan.book.page_count == pages and plan.thickness() == judged
    :too_thin(found) => found == judged and found < binding.thinnest
    :too_thick(found) => found == judged and found > binding.thickest
  }

  job = Job { ..wanted, binding }
  book = Book(sections.formats_for(job, full_format(job)), binding.assembly)
  thickness = book.page_count / 2 * job.paper.caliper + 2 * job.nested_cover()
  if thickness < binding.thinnest { return :too_thin(thickness) }
  if thickness > binding.thickest { return :too_thick(thickness) }
  :available(Plan { job, book })
}

// Plans the job in the binding that it asks for, or else in the first one that's available.
pub fn choose(job: Job) -> Plan? {
  claim if result is some(plan) { plan.job == Job { ..job, binding: plan.job.binding } }
  claim if result is some(plan) { offer(job, plan.job.binding) == :available(plan) }
  claim if offer(job, job.binding) is :available(plan) { result == plan }
  claim if result is some(plan) and plan.job.binding != job.binding {
    every binding: Binding {
      if offer(job, binding) is :available(_) { Int(plan.job.binding) <= Int(binding) }
    }
  }

  claim if result is none {
    every binding: Binding { offer(job, binding) is not :available(_) }
  }

  claim never panics

  if offer(job, job.binding) is :available(plan) { return plan }
  for binding in Binding.all {
    if offer(job, binding) is :available(plan) { return plan }
  }

  none
}

// The thickness of the closed book at its spine. Only a stapled book counts its cover.
pub fn Plan.thickness(self) -> Int {
  claim result
    == @book.signatures.sum(it => it.format.leaves()) * @job.paper.caliper + 2 * @job.nested_cover()
  claim @job.binding.thinnest <= result <= @job.binding.thickest

  @book.page_count / 2 * @job.paper.caliper + 2 * @job.nested_cover()
}

pub fn Plan.first_sheet(self) -> Int {
  if @job.cover.is_separate() { cover_sheet } else { 0 }
}

pub fn Plan.has_sheet(self, sheet: Int) -> Bool { @first_sheet() <= sheet < @book.signatures.size }

// A separate cover is laid out as a signature of four pages, with the whole book tucked inside it.
pub fn Plan.signature(self, sheet: Int) -> Signature {
  require @has_sheet(sheet)

  if sheet != cover_sheet { return @book.signatures[sheet] }
  Signature { format: :four, first: -1, resume: @book.page_count + 1 }
}

pub fn Plan.first_position(self) -> Int {
  if @job.cover.is_separate() { -1 } else { 1 }
}

pub fn Plan.last_position(self) -> Int { @book.page_count + 1 - @first_position() }

pub fn Plan.has_position(self, position: Int) -> Bool {
  @first_position() <= position <= @last_position()
}

pub fn Plan.is_cover(self, position: Int) -> Bool {
  @has_position(position) and not (1 <= position <= @book.page_count)
}

pub spec fn Plan.has_spot(self, spot: Spot) -> Bool {
  @has_sheet(spot.sheet) and 0 <= spot.slot < @signature(spot.sheet).format.pages_per_side()
}

pub spec fn Plan.page_at(self, spot: Spot) -> Int {
  @signature(spot.sheet).page_in(spot.side, spot.slot)
}

// Every page, a separate cover's too, is printed in exactly one spot, and nothing else is printed.
pub fn Plan.find(self, position: Int) -> Spot? {
  claim (result is not none) == @has_position(position)
  claim if result is some(spot) { @has_spot(spot) and @page_at(spot) == position }
  claim if result is some(spot) { (spot.sheet == cover_sheet) == @is_cover(position) }
  claim every spot: Spot {
    if @has_spot(spot) and @page_at(spot) == position { result == spot }
  }

  if not @is_cover(position) { return @book.find(position) }
  (side, slot) = imposition.slot_of(:four, try @signature(cover_sheet).rank_of(position))
  Spot { sheet: cover_sheet, side, slot }
}

// How many pages lie over a spot once a separate cover is folded and put around the book. This goes
// by the paper alone, and never looks at a position.
spec fn Plan.pages_over(self, spot: Spot) -> Int {
  if spot.sheet != cover_sheet {
    return @book.pages_over(spot) + if @job.cover == :basic { 0 } else { 2 }
  }

  own = Format.four.follow(spot.side, spot.slot, 1).depth
  if own < 2 { own } else { own + @book.page_count }
}

// The first position is on top of the finished book, the next is under it, and so on.
pub proof fn Plan.reads_in_order(self, spot: Spot) {
  require @has_spot(spot)
  claim @page_at(spot) == @first_position() + @pages_over(spot)

  if spot.sheet == cover_sheet {
    imposition.folds_into_order(:four, spot.side, spot.slot)
  } else {
    book.reads_in_order(@book, spot)
  }
}

// The furthest back that the blanks can go. If a book is its own cover, that's inside the cover.
fn Plan.last_page_before_blanks(self) -> Int {
  if @job.is_own_cover() { @job.pages - 1 } else { @job.pages }
}

// The blanks go after the page that was asked for, or else as far back as they can.
fn Plan.pages_before_blanks(self) -> Int {
  last = @last_page_before_blanks()
  if @job.blanks_after is some(page) and page < last { page } else { last }
}

fn Plan.blank_count(self) -> Int { @book.page_count - @job.pages }

pub fn Plan.is_blank(self, position: Int) -> Bool {
  @pages_before_blanks() < position <= @pages_before_blanks() + @blank_count()
}

// Whether moving the blanks has turned left pages into right ones, and the reverse.
pub fn Plan.changes_sides(self) -> Bool {
  @blank_count() % 2 == 1 and @pages_before_blanks() < @last_page_before_blanks()
}

// Why the blanks aren't after the page that was asked for.
pub type Unmet = past_the_end(Int) | back_cover(Int)

// A page that the book doesn't have is flagged even if there are no blanks, or there's no plan.
pub fn unmet_blanks(job: Job, planned: Plan?) -> Unmet? {
  claim (result is some(:past_the_end(_)))
    == (job.blanks_after is some(asked) and asked > job.pages)
  claim if result is some(:past_the_end(named) | :back_cover(named)) {
    job.blanks_after is some(asked) and asked == named
  }

  // Blanks are never anywhere else without a flag, and those that are in their place get none.
  claim if planned is some(made) and made.job == Job { ..job, binding: made.job.binding } {
    if job.blanks_after is some(asked) and asked <= job.pages {
      (result is none) == (made.blanks().is_empty() or made.is_blank(made.position_of(asked) + 1))
        and (result is none or (made.job.is_own_cover() and asked == job.pages))
    }
  }

  page = try job.blanks_after
  if page > job.pages { return :past_the_end(page) }
  plan = try planned
  if plan.blank_count() > 0 and page > plan.last_page_before_blanks() { return :back_cover(page) }
  none
}

// What the page at a position is called.
pub fn Plan.folio_at(self, position: Int) -> Folio {
  if @is_cover(position) {
    return folio.of_cover(2 + if position < 1 { position } else { position - @book.page_count })
  }

  before = @pages_before_blanks()
  if position <= before or before == @job.pages { return Folio { number: position } }
  if @is_blank(position) { return Folio { number: before, letter: position - before } }
  Folio { number: position - @blank_count() }
}

pub fn Plan.folios(self, positions: [Int]) -> List<Folio> {
  positions.map(position => @folio_at(position))
}

// Whether the customer supplies a page of this name.
pub fn Plan.has_page(self, page: Folio) -> Bool {
  if page.is_cover { return @job.cover.is_separate() }
  page.letter == 0 and 1 <= page.number <= @job.pages
}

// Where the page with this number is bound. Any number past the end gives the last inside page.
pub fn Plan.position_of(self, page: Int) -> Int {
  before = @pages_before_blanks()
  passed = if page <= before or before == @job.pages { 0 } else { @blank_count() }
  if page < @book.page_count - passed { page + passed } else { @book.page_count }
}

// Where a folio is bound. If the book has no such blank, this goes by its number alone, and if it
// has no separate cover, that stands for its first or last page.
pub fn Plan.nearest(self, folio: Folio) -> Int {
  claim @has_position(result)
  claim every position in @first_position()..=@last_position() {
    if @folio_at(position) == folio { result == position }
  }

  if folio.is_cover {
    position = folio.number - 2 + if folio.is_front_cover() { 0 } else { @book.page_count }
    return position.clamp(@first_position(), @last_position())
  }

  by_number = @position_of(max(folio.number, 1))
  if folio.letter == 0 { return by_number }
  @blanks().first_where(position => @folio_at(position) == folio) else by_number
}

// The positions of the blanks that fill out the sheets.
pub fn Plan.blanks(self) -> List<Int> {
  claim @job.pages + result.size == @book.page_count
  claim every position in 1..=@book.page_count { result.has(position) == @is_blank(position) }

  // They're directly after the page that was asked for, if another follows it. Otherwise they're
  // just before the last page of a stapled book with the basic cover, and after that of any other.
  // They're lettered after the page that they follow, but after the last they're numbered on.
  claim every index, position in result {
    if @job.blanks_after is some(page) and page < @job.pages {
      position == page + 1 + index
        and @folio_at(position) == Folio { number: page, letter: index + 1 }
    } else if @job.binding == :stapled and @job.cover == :basic {
      position == @job.pages + index
        and @folio_at(position) == Folio { number: @job.pages - 1, letter: index + 1 }
    } else {
      position == @job.pages + 1 + index and @folio_at(position) == Folio { number: position }
    }
  }

  // There are letters enough for them.
  claim result.size <= 26

  first = @pages_before_blanks() + 1
  positions = List.filled_by(@blank_count(), index => first + index)
  prove every position in first..first + @blank_count() { positions.has(position) } by {
    prove positions[position - first] == position
  }

  positions
}

// The customer's pages are bound in order and under their own numbers, and all the rest are blanks.
pub proof fn Plan.binds_each_page_once(self) {
  claim every page in 1..=@job.pages {
    position = @position_of(page)
    1 <= position <= @book.page_count
      and not @is_blank(position)
      and @folio_at(position) == Folio { number: page }
  }

  claim every page in 1..@job.pages { @position_of(page) < @position_of(page + 1) }
  claim every position in 1..=@book.page_count {
    page = @folio_at(position).number
    @is_blank(position) or (1 <= page <= @job.pages and @position_of(page) == position)
  }
}

// With the basic cover, a stapled book's two outside pages are the customer's first and last.
pub proof fn Plan.keeps_its_covers(self) {
  require @job.binding == :stapled and @job.cover == :basic
  claim @folio_at(1) == Folio { number: 1 } and not @is_blank(1)
  claim @folio_at(@book.page_count) == Folio { number: @job.pages }
    and not @is_blank(@book.page_count)
}

// With a separate cover a book reads C1, C2, the inside pages, C3, C4. None of the four is a blank.
pub proof fn Plan.reads_from_cover_to_cover(self) {
  spec (first, last) = (@first_position(), @last_position())
  claim if @job.cover == :basic { first == 1 and last == @book.page_count }
  claim if @job.cover != :basic {
    first + 2 == 1
      and last - 2 == @book.page_count
      and every index, position in [first, first + 1, last - 1, last] {
        @folio_at(position) == Folio { number: index + 1, is_cover: true }
          and not @is_blank(position)
      }
  }

  claim every position in 1..=@book.page_count { not @folio_at(position).is_cover }
}

// A signature is printed as many times as it fits on the press sheet, which is then cut apart.
pub fn Plan.copies_per_sheet(self, format: Format) -> Int {
  claim (result >= 1) == @job.sheet.holds(format, @job.size, @job.binding)

  @job.sheet.copies_of(format, @job.size, @job.binding)
}

// How far a page is pushed out from the spine, which is a leaf's thickness for each leaf that's
// folded around it, a stapled cover's too.
pub fn Plan.creep(self, position: Int) -> Int {
  require @has_position(position)
  claim match @book.find(position) {
    some(found) => result == @book.leaves_around(found) * @job.paper.caliper + @job.nested_cover()
    none => result == 0
  }

  claim never panics

  proof @is_small()
  if @is_cover(position) { return 0 }
  spot = @book.find(position) else panic("the page isn't in the book")
  signature = @book.signatures[spot.sheet]
  (first, last) = match @book.assembly {
    :nested => (1, @book.page_count)
    :gathered => (signature.first, signature.first + signature.format.pages - 1)
  }

  proof imposition.folds_into_order(signature.format, spot.side, spot.slot)
  proof book.nests_from_the_covers(@book, spot)
  prove min(position - first, last - position) / 2 == @book.leaves_around(spot)
  min(position - first, last - position) / 2 * @job.paper.caliper + @job.nested_cover()
}

// No page creeps further than this, and some page creeps this far.
pub fn Plan.worst_creep(self) -> Int {
  claim every position in 1..=@book.page_count { @creep(position) <= result }
  claim any position in 1..=@book.page_count { @creep(position) == result }
  claim never panics

  proof @is_small()
  prove every position in 1..=@book.page_count {
    @book.find(position) is some(spot)
      and @creep(position) <= @creep(@book.signatures[spot.sheet].resume)
  } by {
    @center_creeps_most(position)
  }

  @book.signatures.map(signature => @creep(signature.resume)).max() else panic("the book is empty")
}

proof fn Plan.center_creeps_most(self, position: Int) {
  require 1 <= position <= @book.page_count
  claim @book.find(position) is some(spot)
    and @creep(position) <= @creep(@book.signatures[spot.sheet].resume)

  found = @book.find(position) else return
  signature = @book.signatures[found.sheet]
  (side, slot) = imposition.slot_of(signature.format, signature.format.pages_per_side())
  center = Spot { sheet: found.sheet, side, slot }
  prove @book.has_spot(center) and @book.page_at(center) == signature.resume
  imposition.folds_into_order(signature.format, side, slot)

  // A signature's second half begins at its center, which all its other leaves are folded around.
  prove @book.leaves_around(found) <= @book.leaves_around(center)
}
