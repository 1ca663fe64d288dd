#!/bin/sh
# Builds the library for C, and runs the callers and the C tests. It runs in the project's folder.
set -e

# A release is what callers link. It also proves the guards that book keeps, which a build doesn't.
stet release clash.stet --lib c --no-tests -o dist/c

# The archive has no way to reach the heap. These two are for reporting a caller's misuse.
imports=$(nm -u dist/c/libclash.a | awk '$1 == "U" && $2 !~ /^clash_/ { print $2 }' | sort -u | paste -sd ' ' -)
if [ "$imports" != "abort writev" ]; then
  echo "The library should import only abort and writev, but imports: $imports"
  exit 1
fi

# check_shown FILE checks that README.md shows the whole of hosts/c/FILE, after it first names it.
check_shown() {
  awk -v name="hosts/c/$1" 'index($0, name) { named = 1 } shown && /^```$/ { exit } shown
    named && /^```c$/ { shown = 1 }' README.md | diff "hosts/c/$1" -
}

# Each example is C99, and its comments give what it prints.
check_shown book_anyway.h
for example in check drag split close; do
  check_shown $example.c
  cc -std=c99 -pedantic-errors -fsyntax-only -iquote dist/c -iquote include hosts/c/$example.c
  sed -n 's|.*);  *// ||p' hosts/c/$example.c | diff hosts/c/$example.expected -
done

# run_callers FOLDER [FILE.c] builds each caller in FOLDER, with FILE.c linked in, and runs it.
run_callers() {
  folder=$1
  shift
  echo "Running the callers in $folder"
  mkdir -p "$folder"

  # Callers link the archive alone, as README.md says, so don't add clash_rt.c here.
  for program in check calendar drag split close campus tests timing model_tests; do
    cc -O2 -Wall -Wextra -Werror -pthread -iquote dist/c -iquote include "hosts/c/$program.c" "$@" \
      dist/c/libclash.a -o "$folder/$program"
  done

  for program in check calendar drag split close campus; do
    "$folder/$program" > "$folder/$program.txt"
    diff "hosts/c/$program.expected" "$folder/$program.txt"
  done

  "$folder/tests"
  "$folder/timing"
  "$folder/model_tests"
}

run_callers dist/native
if [ "$(uname -m)" = x86_64 ]; then run_callers dist/older hosts/c/older_processor.c; fi
