#!/bin/sh
# Checks that the built program, PROGRAM, deals rounds 7 and 8 in under a second. With no terminal,
# it deals its first shelf and then gives up.
for round in 7 8; do
  for seed in $(seq 20); do
    if ! timeout 1 "$PROGRAM" --round $round --seed $seed </dev/null 2>&1 |
      grep -q "can't use the terminal"; then
      echo "round $round wasn't dealt within a second, with seed $seed"
      exit 1
    fi
  done
done
