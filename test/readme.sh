#!/bin/sh
# Runs each example in README.md, which has to print the text block that follows it.
set -e
rm -rf tmp/readme
mkdir -p tmp/readme
awk '
  /^```stet$/ { count++; file = "tmp/readme/example" count ".stet"; next }
  /^```text$/ { file = "tmp/readme/example" count ".txt"; next }
  /^```$/ { file = ""; next }
  file { sub("^import drone/cubefaces", "import cubefaces"); print > file }
' README.md

for example in tmp/readme/*.stet; do
  stet run "$example" > tmp/readme/printed
  diff "${example%.stet}.txt" tmp/readme/printed
done
