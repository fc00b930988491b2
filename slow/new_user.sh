#!/bin/sh
# Follows README.md in a new project. Its first example has to print what it shows, and has to be
# accepted in a program that asks for proof that it ends, which gets less help from the package's
# claims than the package itself does.
#
# Run it from the top of the project. The first run takes a few minutes, so the gate leaves it out.
set -eu

package=$PWD
scratch=$(mktemp -d)
trap 'rm -rf "$scratch"' EXIT

# Prints the README's first block of one kind.
block() {
  awk -v start="\`\`\`$1" 'inside && /^```/ { exit } inside; $0 == start { inside = 1 }' \
    "$package/README.md"
}

cd "$scratch"
stet new search tool empty
cd search
stet add "$package" local/wordfamilies
{ echo 'must terminate'; echo; block stet; } > src/main.stet

block text > ../shown
stet run > ../printed
diff ../shown ../printed
stet prove
