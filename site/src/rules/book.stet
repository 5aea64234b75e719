// A book is its signatures, numbered so that they read in order once they're put together. Here
// and in a signature, a page goes by its position, which counts every bound page from 1. A separate
// cover is no part of it.
import ./folding { Format, Side }
import ./imposition
import ./signature { Signature }

// Nested signatures are tucked inside each other, with the first outermost. Gathered ones are
// stacked, with the first on top.
pub type Assembly = nested | gathered

pub type Book {
  pub readonly assembly: Assembly,
  pub readonly signatures: List<Signature>,
  pub readonly page_count: Int,
}
  claim @page_count == 2 * leaves_in(@signatures)
  claim every index, signature in @signatures {
    signature == numbered(signature.format, @assembly, leaves_in(@signatures[..index]), @page_count)
  }

// Where a page is printed. `sheet` is an index into the book's signatures.
pub data Spot { sheet: Int, side: Side, slot: Int }

fn leaves_in(signatures: [Signature]) -> Int { signatures.sum(it => it.format.leaves()) }

// `earlier` is how many leaves the signatures before this one have.
fn numbered(format: Format, assembly: Assembly, earlier: Int, page_count: Int) -> Signature {
  half = format.pages_per_side()
  match assembly {
    :nested => Signature { format, first: earlier + 1, resume: page_count - earlier - half + 1 }
    :gathered => Signature { format, first: 2 * earlier + 1, resume: 2 * earlier + half + 1 }
  }
}

pub fn Book.new(formats: [Format], assembly: Assembly) -> Book {
  claim result.assembly == assembly and result.page_count == formats.sum(format => format.pages)
  claim result.signatures.map(signature => signature.format) == formats

  page_count = formats.sum(format => format.pages)
  var signatures = List<Signature>()
  for format in formats {
    signatures.push(numbered(format, assembly, leaves_in(signatures), page_count))
  }

  Book { assembly, signatures, page_count }
}

// There's just one way to number a list of formats.
pub proof fn formats_decide_the_book(one: Book, other: Book) {
  require one.assembly == other.assembly
  require one.signatures.map(it => it.format) == other.signatures.map(it => it.format)
  claim one == other

  prove every sheet in 0..one.signatures.size {
    one.signatures[sheet].format == other.signatures[sheet].format
  }
}

pub fn Book.has_spot(self, spot: Spot) -> Bool {
  0 <= spot.sheet < @signatures.size
    and 0 <= spot.slot < @signatures[spot.sheet].format.pages_per_side()
}

pub fn Book.page_at(self, spot: Spot) -> Int {
  @signatures[spot.sheet].page_in(spot.side, spot.slot)
}

// Every page of the book is printed in exactly one spot, and no other number is printed anywhere.
pub fn Book.find(self, page: Int) -> Spot? {
  claim (result is not none) == (1 <= page <= @page_count)
  claim if result is some(spot) { @has_spot(spot) and @page_at(spot) == page }
  claim every spot: Spot {
    if @has_spot(spot) and @page_at(spot) == page { result == spot }
  }

  for sheet, signature in @signatures {
    invariant if 1 <= page <= @page_count { @is_beyond(page, leaves_in(@signatures[..sheet])) }

    rank = signature.rank_of(page) else continue
    (side, slot) = imposition.slot_of(signature.format, rank)
    return Spot { sheet, side, slot }
  }

  none
}

// Whether a page is missing from the first signatures, which have `leaves` between them.
spec fn Book.is_beyond(self, page: Int, leaves: Int) -> Bool {
  if @assembly == :nested { leaves < page <= @page_count - leaves } else { page > 2 * leaves }
}

// How many pages lie over a spot in the closed book. This goes by the paper alone, and never looks
// at a page number.
pub spec fn Book.pages_over(self, spot: Spot) -> Int {
  format = @signatures[spot.sheet].format
  own = format.follow(spot.side, spot.slot, format.fold_count).depth
  earlier = leaves_in(@signatures[..spot.sheet])
  match @assembly {
    :gathered => 2 * earlier + own
    :nested if own < format.pages / 2 => earlier + own
    :nested => earlier + 2 * leaves_in(@signatures[spot.sheet + 1..]) + own
  }
}

// Once the sheets are folded and put together, page 1 is on top, page 2 is under it, and so on.
pub proof fn reads_in_order(book: Book, spot: Spot) {
  require book.has_spot(spot)
  claim book.page_at(spot) == book.pages_over(spot) + 1

  imposition.folds_into_order(book.signatures[spot.sheet].format, spot.side, spot.slot)
}

// How many leaves are folded around a spot, counting a pair that's joined at the spine as one. This
// goes by the paper alone too.
pub spec fn Book.leaves_around(self, spot: Spot) -> Int {
  format = @signatures[spot.sheet].format
  over = format.follow(spot.side, spot.slot, format.fold_count).depth
  own = min(over, format.pages - 1 - over) / 2
  if @assembly == :nested { leaves_in(@signatures[..spot.sheet]) / 2 + own } else { own }
}

// In a nested book, those are the leaves between a page and the nearer cover.
pub proof fn nests_from_the_covers(book: Book, spot: Spot) {
  require book.has_spot(spot)

  spec page = book.page_at(spot)
  claim if book.assembly == :nested {
    book.leaves_around(spot) == min(page - 1, book.page_count - page) / 2
  }

  spec format = book.signatures[spot.sheet].format
  imposition.folds_into_order(format, spot.side, spot.slot)
  prove every count in 0..=book.signatures.size { leaves_in(book.signatures[..count]) % 2 == 0 }
}
