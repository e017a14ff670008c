// Frees all that a set of inboxes holds, so that they can be dropped without losing their pages.
//
// Dropping them can't do that by itself. A cleanup would need the store's `with` to be outside
// theirs, and a program may have it inside.
part of coppice

pub data StillOpen { heap: Int }

StillOpen is Shown {
  fn text(self) -> Text { "heap {@heap} is still open" }
}

// The work is done by these two cleanups, so that a stop can't leave it half done. Each may itself
// be stopped, and run again.
unique type Holding { ticket: Ticket } cleanup release_heaps(ticket)
unique type Emptying { ticket: Ticket } cleanup empty_heaps(ticket)

// Frees every block of every heap, and puts their pages back in the budget. If a heap is open, it
// fails and changes nothing. Call it before you drop `Inboxes` whose `Store` carries on.
//
// The heaps count as open while it runs. Afterward they're empty, and refuse their old handles.
pub fn free_all() fails StillOpen uses Store, Inboxes {
  // Looking first keeps a call that's refused out of the way of threads that open other heaps.
  for heap in 0..count_heaps() {
    if Inboxes.is_open(heap) { fail StillOpen { heap } }
  }

  holding = Holding { ticket: Store.open_account() }
  for heap in 0..count_heaps() {
    if not Inboxes.hold(heap, holding.ticket) { fail StillOpen { heap } }
    if not Inboxes.has_only_pages_from(heap, holding.ticket.store) {
      panic("a page only goes back to the Store that lent it")
    }
  }

  emptying = Emptying { ticket: holding.ticket }
  _ = take emptying
}

// The store writes off an account only once.
fn empty_heaps(ticket: Ticket) {
  var dropped = 0
  for heap in 0..count_heaps() { dropped += Inboxes.free_all(heap, ticket) }
  Store.write_off(ticket, dropped)
}

fn release_heaps(ticket: Ticket) {
  Store.close_account(ticket)
  for heap in 0..count_heaps() { Inboxes.release(heap, ticket) }
}
