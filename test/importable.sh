#!/bin/sh
# Checks that another program can add the package, granting it only Random. An imported package may
# do less than this folder's own code may, and no other test sees that.
set -e
package=$PWD
program=$(mktemp -d)
trap 'rm -rf "$program"' EXIT
cd "$program"
stet new . tool empty
stet add "$package" games/coppice
echo '  may use Random' >> package.stet
cat > src/main.stet <<'END'
import games/coppice { Inboxes, Store }

fn main() {
  with Store = coppice.new_store(1 << 20), Inboxes = coppice.new_inboxes(1) {
    _ = coppice.with_heap(0, heap => heap.allocate(48))
    coppice.free_all()
  }
}
END
stet check
