// Chooses a move on several threads, which prune one another's subtrees.
//
// Each job is a move and a reply to it. Only the strongest reply to a move matters, so a worker
// that finishes a job compares it with the strongest so far, and prunes the weaker, whoever grew
// it.
import coppice { Heap }
import cores
import ./board { Board, Column }
import ./tree { Subtree }

// The score is for the player who's choosing, and the line begins with the chosen move.
pub data Choice { score: Int, line: List<Column> }

// `line` is a move and a reply, or just a move if that ends the game. A job's rank breaks ties, so
// that the choice doesn't depend on which thread gets there first.
data Job { rank: Int, line: List<Column>, position: Board }
data Finding { job: Job, score: Int, subtree: Subtree }

type Table { jobs: List<Job>, strongest_replies: Map<Column, Finding> = Map() }

locked port Shared = Table { next_job, report, take_findings }

fn Table.next_job(edit self) -> Job? { @jobs.pop() }

// Returns the subtree that's no longer needed, if there is one.
fn Table.report(edit self, take finding: Finding) -> Subtree? {
  move = finding.job.line[0]
  if edit @strongest_replies.get(move) is some(held) {
    if (finding.score, finding.job.rank) < (held.score, held.job.rank) {
      return replace(edit held, finding).subtree
    }

    return finding.subtree
  }

  @strongest_replies[move] = finding
  none
}

fn Table.take_findings(edit self) -> List<Finding> {
  replace(edit @strongest_replies, Map()).values()
}

// Looks `depth` moves beyond each reply, using the heaps `0..workers`, and frees all that it grows.
pub fn choose(position: Board, depth: Size, workers: coppice.HeapCount) -> Choice {
  require not position.is_over()

  findings = with Shared = Table { jobs: jobs_for(position) } {
    cores.each(workers, worker => coppice.with_heap(worker, heap => work(edit heap, depth)))
    Shared.take_findings()
  }

  // The workers have finished, but their blocks are still there.
  best = findings.max_by(finding => (finding.score, -finding.job.rank))
    else panic("a game that isn't over has a move")
  grower = best.subtree.root?.owner() else 0
  rest = coppice.with_heap(grower, heap => best.subtree.best_line(heap, best.job.position))
  choice = Choice { score: best.score, line: best.job.line + rest }

  coppice.with_heap(0, heap => {
    for finding in findings { finding.subtree.prune(edit heap) }
  })

  choice
}

fn work(edit heap: Heap, depth: Size) {
  while Shared.next_job() is some(job) {
    subtree = tree.grow(edit heap, job.position, depth)
    score = if job.line.size == 1 { -subtree.score } else { subtree.score }
    if Shared.report(Finding { job, score, subtree }) is some(weaker) { weaker.prune(edit heap) }
    heap.sync()
  }
}

fn jobs_for(position: Board) -> List<Job> {
  var jobs = List<Job>()
  for move in position.moves() {
    next = position.after(move)
    if next.is_over() {
      jobs.push(Job { rank: jobs.size, line: [move], position: next })
      continue
    }

    for reply in next.moves() {
      jobs.push(Job { rank: jobs.size, line: [move, reply], position: next.after(reply) })
    }
  }

  jobs
}
