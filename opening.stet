// Recovers a heap whose work a panic or a limit has stopped.
//
// The runtime drops a stopped task's pages, and runs only its cleanups. The stop can fall between
// any two calls of a port, so the heap can't be left to say what it held. Instead the store and
// each inbox count the pages that they pass to an opening, under the lock that passes them.
part of coppice

// Names one opening of a heap, or one `free_all`. A store never gives out a serial number twice.
type Ticket { store: Identity, serial: Int }

// This is made before the heap has any page, and closed after it has handed over its last.
unique type Opening { heap: Int, ticket: Ticket } cleanup recover(heap, ticket)

fn Opening.sender(self) -> Sender { Sender { heap: @heap, ticket: @ticket } }

fn Opening.close(take self) {
  release(@heap, @ticket)
  @cancel_cleanup()
}

// This may itself be stopped, and run again. It also runs for a heap that failed to open.
fn recover(heap: Int, ticket: Ticket) {
  if Store.borrowed_by(ticket) is some(borrowed) and Inboxes.is_held_by(heap, ticket) {
    var passed = 0
    for owner in 0..count_heaps() { passed += Inboxes.abandon(owner, Sender { heap, ticket }) }
    own = Inboxes.restart(heap, borrowed + passed)
    Store.write_off(ticket, own + passed)
  }

  release(heap, ticket)
}

// The inboxes keep an opening's counts only until its heap's next, so the heap is released last.
fn release(heap: Int, ticket: Ticket) {
  Store.close_account(ticket)
  Inboxes.release(heap, ticket)
}

// A heap that's misused can hold another store's pages, which mustn't be written off this budget.
fn Ticket.count_own(self, pages: [Page]) -> Int { pages.count(page => page.is_from(@store)) }
