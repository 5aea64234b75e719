// What can be seen of a partly folded sheet.
import ./folding { Fold, Packet, Side }
import ./imposition
import ./signature { Signature }

pub data Face { position: Int = 0, is_upside_down: Bool = false }

// The pages that lie on each other at one place, of which only the top and the bottom can show.
pub data Pile { column: Int, row: Int, top: Face = Face {}, bottom: Face = Face {} }

pub fn after(signature: Signature, folds: Int) -> List<Pile> {
  format = signature.format
  packet = format.packet_after(folds)
  var piles = List.filled_by(packet.columns * packet.rows, i => Pile {
    column: i % packet.columns,
    row: i / packet.columns,
  })

  for side in Side.all {
    for slot, position in signature.pages_on(side) {
      place = format.follow(side, slot, folds)
      face = Face {
        position,
        is_upside_down: imposition.is_upside_down(format, slot) != place.is_turned_around,
      }

      edit pile = piles[place.row * packet.columns + place.column]
      if place.depth == 0 { pile.top = face }
      if place.depth == packet.depth - 1 { pile.bottom = face }
    }
  }

  piles
}

pub fn Pile.is_moved_by(self, fold: Fold, packet: Packet) -> Bool {
  match fold {
    :top_down => @row < packet.rows / 2
    :left_over_right => @column < packet.columns / 2
    :right_over_left => @column >= packet.columns / 2
  }
}
