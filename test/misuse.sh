#!/bin/sh
# `convert` panics on a rotation that can't be normalized, so no caller may be able to give it one.
# Each way of trying has to be refused by the compiler, and reading an answer must not be.
set -eu
folder=tmp/misuse
mkdir -p $folder
trap 'rm -r $folder' EXIT

# Checks a program that has an Answer and a Crossing, and then runs the given line.
check() {
  cat > $folder/main.stet <<PROGRAM
import posetree

fn main() {
  var tree = posetree.Tree.new()
  tree.fix("arm", "cart", posetree.Pose.identity())
  now = Moment.epoch()
  unset = posetree.Pose { turn: posetree.Rotation { parts: [0.0; 4] }, at: posetree.Point.zero() }
  var answer = tree.lookup("arm", "cart", now)
  var crossing = tree.lookup_across("arm", now, "cart", now, anchor: "cart")
  $1
  Console.print("{answer.convert(unset.at).x} {crossing.convert(unset.at).x}")
}
PROGRAM
  stet check $folder/main.stet > $folder/report 2>&1
}

check 'Console.print("{answer.transform == crossing.transform} {crossing == crossing}")' \
  || { cat $folder/report; exit 1; }

status=0
for misuse in \
  'answer.transform.turn = unset.turn' \
  'answer = posetree.Answer { ..answer, transform: unset }' \
  'crossing.transform = unset' \
  'crossing = posetree.Crossing { ..crossing, transform: unset }' \
  'crossing.source_to_anchor.transform = unset'
do
  if check "$misuse" || ! grep -Eq 'error: (readonly|private)' $folder/report; then
    echo "not refused for writing the transform: $misuse"
    cat $folder/report
    status=1
  fi
done
exit $status
