#!/bin/sh
# However a file is read, and whatever the output calls it, it's never saved over.
set -eu
examples=$(dirname "$0")/../examples
cp "$examples/circumcircle.geo" lesson
cp "$examples/methods.geo" methods
for file in lesson methods; do
  ln -s $file $file-symbolic
  ln $file $file-hard
done

"$PROGRAM" lesson -m methods > expected
for input in lesson lesson-symbolic - /dev/stdin; do
  for out in lesson ./lesson lesson-symbolic lesson-hard methods methods-symbolic methods-hard; do
    code=0
    "$PROGRAM" $input -m methods -o $out < lesson 2> err || code=$?
    if [ $code != 2 ] || ! grep -q 'the output would overwrite' err; then
      echo "reading $input and saving to $out wasn't refused" >&2
      exit 1
    fi

    cmp lesson "$examples/circumcircle.geo"
    cmp methods "$examples/methods.geo"
  done

  # Any other file is saved, whether or not it's there already, and even if it's a copy of an input.
  rm -f new
  cp lesson old
  for out in new old; do
    "$PROGRAM" $input -m methods -o $out < lesson
    cmp $out expected
  done
done
