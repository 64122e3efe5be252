// Which cells the ray is on at one moment, and which of those each policy reports.

part of walker

// The cells that the ray is on at `now` are those behind the cursor on some of the contact's axes.
proof fn cells_at_contact<n>(walker: Walker<n>, cell: [Int; n]) {
  spec lag = walker.cursor.lag(cell)

  require 2 <= n <= 3, walker.is_valid(), not walker.is_done
  require walker.timetable().holds(cell, walker.now.value())

  claim walker.is_behind(cell, lag)
  claim every index in 0..n {
    if has_axis(lag, index) {
      has_axis(walker.contact.crossed, index) or has_axis(walker.contact.lies_on, index)
    }
  }

  claim walker.timetable().touches(cell) and not walker.cursor.is_before(cell)
}

// The ray touches the cells behind a contact, so they're in range.
proof fn room_behind_contact<n>(walker: Walker<n>, behind: AxisSet) {
  require walker.is_valid(), not walker.is_done
  require (behind & ~(walker.contact.crossed | walker.contact.lies_on)) == 0
  claim walker.cursor.has_room_behind(behind)

  prove every axis in walker.timetable().axes {
    axis.exit_from(axis.first_cell) == axis.first_exit.value()
  }
}

// Every one of those cells is reported at the first contact at which the ray is on it.
proof fn grazed_if_new<n>(walker: Walker<n>, cell: [Int; n]) {
  spec lag = walker.cursor.lag(cell)
  spec contact = walker.contact

  require 2 <= n <= 3, walker.is_valid(), not walker.is_done
  require walker.timetable().holds(cell, walker.now.value()), cell != walker.cursor.cell

  claim 0 < lag <= (contact.crossed | contact.lies_on)
  claim is_reported(:all_touched, contact, lag)
    == (contact.is_start or any index in 0..n {
      has_axis(contact.crossed, index) and cell[index] == walker.cursor.cell[index]
    })

  claim if contact.is_plain() { not is_reported(:all_touched, contact, lag) }

  cells_at_contact(walker, cell)

  all_touched_reports_new_cells(contact, lag)
}

// A staircase goes through those that it has entered on lower axes than it has yet to leave them
// on.
proof fn grazed_if_counted<n>(walker: Walker<n>, cell: [Int; n]) {
  spec lag = walker.cursor.lag(cell)
  spec contact = walker.contact

  require 2 <= n <= 3, walker.is_valid(), not walker.is_done
  require walker.timetable().holds(cell, walker.now.value()), cell != walker.cursor.cell

  claim lag > 0
  claim is_reported(walker.corners, contact, lag)
    == (walker.timetable().passes(walker.corners, cell) and is_reported(:all_touched, contact, lag))

  cells_at_contact(walker, cell)
  grazed_if_new(walker, cell)
  staircase_reports_lower_axes_first(contact, lag)
  cases walker.corners
}

// What `is_reported` means for :all_touched, axis by axis in place of bits. After the start, it has
// the cells that were just entered on some axis.
proof fn all_touched_reports_new_cells(contact: Contact, lag: AxisSet) {
  require lag != 0
  require every index in 0..3 {
    if has_axis(lag, index) {
      has_axis(contact.crossed, index) or has_axis(contact.lies_on, index)
    }
  }

  claim lag <= (contact.crossed | contact.lies_on)
  claim is_reported(:all_touched, contact, lag)
    == (contact.is_start or any index in 0..3 {
      has_axis(contact.crossed, index) and not has_axis(lag, index)
    })

  claim if contact.is_plain() { not is_reported(:all_touched, contact, lag) }
}

// The same for a staircase. Of those cells, it has the ones that were only entered on lower axes
// than any that they're behind on.
proof fn staircase_reports_lower_axes_first(contact: Contact, lag: AxisSet) {
  require lag != 0
  require every index in 0..3 {
    if has_axis(lag, index) {
      has_axis(contact.crossed, index) or has_axis(contact.lies_on, index)
    }
  }

  claim is_reported(:staircase, contact, lag)
    == (not contact.is_start and is_reported(:all_touched, contact, lag) and every index in 0..3 {
      if has_axis(lag, index) {
        not has_axis(contact.lies_on, index) and every at in 0..3 {
          if has_axis(contact.crossed, at) and not has_axis(lag, at) { at < index }
        }
      }
    })
}
