#!/bin/sh
# Runs each example in README.md, and compares what it prints with the text that follows it.
set -e

rm -rf tmp/readme
mkdir -p tmp/readme

# Inside the package, its name has no scope.
awk '
  /^```stet/ { examples += 1; file = "tmp/readme/example_" examples ".stet"; next }
  /^```text/ { file = "tmp/readme/example_" examples ".txt"; next }
  /^```/ { file = ""; next }
  file { sub("import control/ilqr", "import ilqr"); print > file }
' README.md

for example in tmp/readme/*.stet; do
  stet run "$example" > tmp/readme/printed
  diff "${example%.stet}.txt" tmp/readme/printed
done

rm -r tmp/readme
