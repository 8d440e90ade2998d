#!/bin/sh
# Each example in README.md has to run alone, and print the text that's shown after it.
set -eu
folder=tmp/readme
mkdir -p $folder
trap 'rm -r $folder' EXIT

# Inside the package's own folder, its name has no scope.
awk -v folder=$folder '
  /^```stet$/ { count++; file = folder "/example" count ".stet"; next }
  /^```text$/ { file = folder "/example" count ".txt"; next }
  /^```$/ { file = "" }
  file { sub("robots/posetree", "posetree"); print > file }
' README.md

for example in $folder/*.stet; do
  stet run "$example" > $folder/printed
  diff "${example%.stet}.txt" $folder/printed
done
