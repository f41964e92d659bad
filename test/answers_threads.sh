#!/bin/sh
# The grids are the same at any thread count. The simulated tests have only one thread, so this is
# the check that has several. The rock has slow and fast bodies, which take many sweeps to settle.
set -eu

{
  echo 'grid 150 131 77 200'
  printf 'layer 0 2500\nlayer 2000 5200\nlayer 6000 4400\nlayer 11000 7900\n'
  for i in $(seq 1 40); do
    x=$((i * 7919 % 27000)) y=$((i * 4657 % 23000)) z=$((i * 2741 % 13000))
    echo "box $x $y $z $((x + 3000)) $((y + 4100)) $((z + 2300)) $((300 + i * 1777 % 9000))"
  done
} > crust
printf 'A 0 0 0\nB 29999 26199 15399\nC 14000 9000 0\nD 1600 1599 7000\nE 25000 3000 0\n' > five
head -n 1 five > one

"$PROGRAM" model crust -o speeds
for network in one five; do
  "$PROGRAM" --threads 1 times speeds $network -o expected
  for threads in 2 3 4 16; do
    "$PROGRAM" --threads $threads times speeds $network -o actual
    cmp expected actual
  done
done

# A pipe or a link is written another way than a plain file is.
"$PROGRAM" times speeds five -o /dev/stdout | cmp - expected
ln -s target link
"$PROGRAM" times speeds five -o link
test -L link
cmp target expected
