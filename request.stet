// What one heap asks of another, in a batch.
import ./block { Block }

internal data Request { block: Block, kind: Kind }

internal type Kind =
  | free  // Free just this block.
  | root  // Prune it, because a caller has asked to.
  | link  // Prune it, because a pruned node linked to it.

internal type Batch = List<Request>
