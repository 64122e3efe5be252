// Decides which cells a walk reports when the ray only grazes them.

// What a walk does where the ray meets an edge or a corner, or lies on a boundary. The policies
// differ only in the steps that have a share of zero.
// - diagonal goes straight through, and reports only the cells that hold some of the ray's length.
// - staircase goes around a corner along x, then y, then z, so each cell shares a face with the
//   last. The way back goes around the other side, so A may see B while B doesn't see A. It
//   doesn't go around a corner at the ray's start or end, so a path can slip between two walls at
//   a corner where its rays meet.
// - all_touched reports every cell that has a point in common with the ray, even an endpoint. Use
//   it for a path that's made of several rays.
pub type Corners = diagonal | staircase | all_touched

// A set of axes, with bit 0 for x, bit 1 for y and bit 2 for z.
pub type AxisSet = Int where 0 <= it < 8

pub fn has_axis(axes: AxisSet, index: Int) -> Bool { (axes & (1 << index)) != 0 }

// The boundaries that the ray is on at one moment.
pub data Contact {
  crossed: AxisSet,
  lies_on: AxisSet,
  // Those of `lies_on` where the ray runs along one of the grid's high sides.
  high_sides: AxisSet,
  is_start: Bool,
}

// Whether the ray is on one face at most, in mid-flight, so that no cell is grazed.
pub inline fn Contact.is_plain(self) -> Bool {
  @lies_on == 0 and (@crossed & (@crossed - 1)) == 0 and not @is_start
}

// Each grazed cell is one back from the cell that the ray moves into, on the axes in `behind`.
// Returns whether a policy reports that cell at this contact.
pub fn is_reported(corners: Corners, contact: Contact, behind: AxisSet) -> Bool {
  require behind != 0

  if (behind & ~(contact.crossed | contact.lies_on)) != 0 { return false }

  // A cell that the ray hasn't just entered on any axis was reported at an earlier contact.
  entered = contact.crossed & ~behind
  match corners {
    :diagonal => false
    :staircase => {
      lowest_behind = behind & -behind
      not contact.is_start and (behind & contact.lies_on) == 0 and 0 < entered < lowest_behind
    }
    :all_touched => contact.is_start or entered != 0
  }
}
