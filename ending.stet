// Frees all that a set of inboxes holds, so that they can be dropped without losing their pages.
//
// Dropping them can't do that by itself. A cleanup would need the store's `with` to be outside
// theirs, and a program may have it inside.
part of coppice

pub data StillOpen { heap: Int }

StillOpen is Shown {
  fn text(self) -> Text { "heap {@heap} is still open" }
}

// The inboxes keep count of the pages that they've dropped under this ticket, until the store has
// written those off. So a stop between the two loses none.
unique type Refund { ticket: Ticket } cleanup settle(ticket)

// Frees every block of every heap, and puts their pages back in the budget. If a heap is open, it
// fails and changes nothing. Call it before you drop `Inboxes` whose `Store` carries on.
//
// The heaps can still be opened afterward. They're empty, and refuse their old handles.
pub fn free_all() fails StillOpen uses Store, Inboxes {
  refund = Refund { ticket: Store.open_account(0) }
  is_right_store = atomic Inboxes {
    numbers = List.filled_by(Inboxes.count(0), number => number)
    if numbers.first_where(number => Inboxes.is_open(number)) is some(heap) {
      fail StillOpen { heap }
    }

    is_lender = numbers.all(number => Inboxes.has_only_pages_from(number, refund.ticket.store))
    if is_lender {
      for number in numbers { Inboxes.free_all(number, refund.ticket) }
    }

    is_lender
  }

  // A panic inside the block would end the whole process.
  if not is_right_store { panic("a page only goes back to the Store that lent it") }
}

// This may itself be stopped, and run again. The store writes off an account only once.
fn settle(ticket: Ticket) {
  var dropped = 0
  for number in 0..Inboxes.count(0) { dropped += Inboxes.dropped_by(number, ticket) }
  Store.write_off(ticket, dropped)
  for number in 0..Inboxes.count(0) { Inboxes.forget(number, ticket) }
}
