#!/bin/sh
# Runs README.md's examples in a new program. The first is a whole program, and the rest are the body
# of a main. Each Console.print has to print the comment that follows it.
set -eu

package=$PWD
folder=$(mktemp -d)
trap 'rm -rf "$folder"' EXIT

cd "$folder"
stet new app tool empty
cd app
stet add "$package" local/deptable

# Prints the examples whose number, n, meets a condition.
examples() {
  awk '/^```/ { inside = /stet/; n += inside; next } inside && '"$1" "$package/README.md"
}

check_main() {
  sed -n 's|.*Console\.print.* // ||p' src/main.stet > expected
  test -s expected
  stet run > printed
  diff expected printed
}

examples 'n == 1' > src/main.stet
check_main

{
  echo 'import local/deptable { Rule, Table }'
  echo 'fn main() {'
  examples 'n > 1' | sed 's/^./  &/'
  echo '}'
} > src/main.stet
check_main
