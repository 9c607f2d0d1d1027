#!/bin/sh
# Runs the built program, $PROGRAM, on large inputs and under many seeds, in an empty folder.
set -eu

# Each release reads its predecessor's format, so none can be skipped.
chain() { seq "$1" | awk '{ print "r" $1, "reads", $1, $1 + 1, "writes", $1 + 1 }'; }

expect_done() {
  release=$1
  shift
  case "$*" in *--retire*) noun=member ;; *) noun=node ;; esac
  "$PROGRAM" "$@" > log || { echo "$*: exit code $?"; exit 1; }
  grep -q "== done: every $noun runs $release\$" log || { echo "$*: didn't reach $release"; exit 1; }
  if grep ' refuses ' log; then echo "$*: a node had to refuse an order"; exit 1; fi
}

"$PROGRAM" --help | grep -q usage

chain 2000 > long
expect_done r2000 long

chain 4 > short
expect_done r4 short --nodes 100 --shards 5000
expect_done r4 short --nodes 2 --shards 5000

for seed in $(seq 200); do
  expect_done r4 short --seed "$seed" --nodes $((2 + seed % 5)) --shards 12 --node n2=r4 \
    --loss 40 --duplicates 40 --power-cuts 10 --offline "n1@$seed-$((seed * 3))"
done

# Each release has a twin, which the route prefers and which turns out to be bad.
twins() { chain "$1" | awk '{ print } NR > 1 { $1 = $1 "b"; print }'; }

twins 200 | sed '$d' > long
expect_done r200 long --soak 20 $(seq -f '--bad n3=r%gb@20' 2 199)
[ "$(grep -c 'is rejected$' log)" = 198 ]

twins 4 | sed '$d' > twins
expect_done r4 twins --shards 10000 --soak 1000 --bad n3=r3b@1000

for seed in $(seq 200); do
  expect_done r4 twins --seed "$seed" --nodes $((2 + seed % 5)) --soak 40 --bad n2=r2b@30 \
    --bad r3b@5 --loss 40 --duplicates 40 --power-cuts 10 --offline "n1@$seed-$((seed * 3))"
  [ "$(grep -c 'is rejected$' log)" = 2 ]
done

# n1 passes r2b, and n2 fails it and goes off, so n1 has to be emptied onto n3.
options="twins --shards 3000 --soak 40 --bad n2=r2b@30"
rejected_at=$("$PROGRAM" $options | awk '/is rejected$/ { print $1 }')
expect_done r4 $options --offline "n2@$rejected_at-100000"
if sed -n '/is rejected$/,/n1 installs r2$/p' log | grep 'n1 takes'; then exit 1; fi

# All but two of the nodes are dead, and are retired one at a time.
expect_done r4 short --nodes 1000 --shards 2 $(seq -f '--offline n%g@0' 3 1000) \
  $(seq 3 1000 | awk '{ print "--retire n" $1 "@" $1 }')
[ "$(grep -c '^n[0-9]* is retired$' log)" = 998 ]

# n3 can't read the data, so it starts with none.
expect_done r4 short --shards 5000 --node n3=r4 --offline n3@0 --retire n3@500

for seed in $(seq 200); do
  expect_done r4 twins --seed "$seed" --nodes $((3 + seed % 4)) --soak 40 --bad r3b@5 \
    --node n3=r4 --offline n3@0-1000 --retire "n3@$((seed * 2))" \
    --loss 40 --duplicates 40 --power-cuts 10 --offline "n1@$seed-$((seed * 3))"
  if sed '1,/== n3 is retired/d' log | grep -E '^ .*  (n3 |the coordinator .*n3)'; then exit 1; fi
done

# The same seed gives the same log.
"$PROGRAM" short --loss 30 --power-cuts 5 --seed 7 > first
"$PROGRAM" short --loss 30 --power-cuts 5 --seed 7 | cmp - first
