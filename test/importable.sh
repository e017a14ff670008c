#!/bin/sh
# Checks that another program can add the package, granting it only Random, and that README.md's
# example prints what it shows. An imported package may do less than this folder's own code may, and
# no other test sees that.
set -e
package=$PWD
program=$(mktemp -d)
trap 'rm -rf "$program"' EXIT

# Prints the lines of README.md that are fenced as this language.
fenced() {
  sed -n "/^\`\`\`$1\$/,/^\`\`\`\$/p" "$package/README.md" | grep -v '^```'
}

cd "$program"
stet new . tool empty
stet add "$package" games/coppice
echo '  may use Random' >> package.stet
fenced stet > src/main.stet
fenced text > shown.txt
stet check
stet run src/main.stet > printed.txt
diff shown.txt printed.txt
