#!/bin/sh
# Builds the library for C, and runs the caller and the C tests. It runs in the project's folder.
set -e

stet build --lib c clash.stet -o dist/c
for program in calendar tests; do
  cc -O2 -Wall -Wextra -Werror -iquote dist/c "hosts/c/$program.c" dist/c/libclash.a -o "dist/$program"
done

dist/calendar > dist/calendar.txt
diff hosts/c/calendar.expected dist/calendar.txt
dist/tests
