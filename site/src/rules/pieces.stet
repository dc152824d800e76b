// The things on a plan that can be pointed at, and what they're called. An area's name is in
// areas.stet, since it goes by the others of its kind.
import ./packing { StallId }
import ./plan { Side }

// Each but a stall goes by its position in the plan's list.
pub type Piece = corner(Size) | gate(Size) | obstacle(Size) | aisle(Size) | stall(StallId)

pub fn row_name(aisle: Size, side: Side) -> Text { "{aisle + 1}{side.letter}" }

pub fn stall_name(id: StallId) -> Text { "{row_name(id.aisle, id.side)}-{id.slot + 1}" }

// Corners are lettered as a spreadsheet's columns are.
pub fn corner_name(index: Size) -> Text {
  letter = "{Char(u8(65 + index % 26))}"
  if index < 26 { letter } else { corner_name(index / 26 - 1) + letter }
}
