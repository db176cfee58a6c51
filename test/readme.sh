#!/bin/sh
# Runs each of README.md's examples in a project that adds the package as it says, and compares
# what that prints with the text that follows the example.
set -eu
package=$PWD
work=$(mktemp -d)
trap 'rm -rf "$work"' EXIT

awk -v work="$work" '
  /^```stet$/ { file = work "/" ++count ".stet"; next }
  /^```text$/ { file = work "/" count ".txt"; next }
  /^```$/ { file = ""; next }
  file { print > file }
' README.md

mkdir "$work/user"
cd "$work/user"
cp "$package/package.stet" .

# It exits with 3 because the package isn't trusted yet.
stet add "$package" acme/heaps || [ $? = 3 ]
sed -i '/acme\/heaps/s/$/ trusted/' package.stet

for example in "$work"/*.stet; do
  cp "$example" main.stet
  stet run main.stet > printed.txt
  diff "${example%.stet}.txt" printed.txt
done
