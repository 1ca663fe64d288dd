#!/bin/sh
# Builds the library for C, and runs the callers and the C tests. It runs in the project's folder.
set -e

stet build --lib c clash.stet -o dist/c

# Callers link the archive alone, as README.md says, so don't add clash_rt.c here.
for program in calendar campus tests; do
  cc -O2 -Wall -Wextra -Werror -iquote dist/c "hosts/c/$program.c" dist/c/libclash.a -o "dist/$program"
done

for program in calendar campus; do
  "dist/$program" > "dist/$program.txt"
  diff "hosts/c/$program.expected" "dist/$program.txt"
done

dist/tests
