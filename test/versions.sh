#!/bin/sh
# Checks that the two runs in hosts.sh reach every version of the library's code. On x86-64 it has
# one for processors with AVX2 (v3), and one for those without (v2).
set -e

skip() {
  echo "$1" > "${SKIP_FILE:-/dev/stdout}"
  exit 0
}

[ "$(uname -m)" = x86_64 ] || skip "This machine isn't x86-64."
grep -qw avx2 /proc/cpuinfo || skip "This processor can't run the version for AVX2."
command -v valgrind > /dev/null || skip "It takes valgrind to see which version runs."

out=dist/versions
stet release clash.stet --lib c --no-tests -o $out

# Keeps the names that end in a version. An export's newest has no ending, and jumps to the older.
versioned() { grep -oE '[^ ]+_v[0-9]+$' | sort -u; }

# versions_run [FILE.c] lists the versioned functions that a short campus load and a drag run.
versions_run() {
  for program in campus drag; do
    cc -O2 -iquote $out -iquote include hosts/c/$program.c "$@" $out/libclash.a -o $out/$program
    valgrind -q --tool=callgrind --callgrind-out-file=$out/$program.calls $out/$program 100 > /dev/null
  done
  cat $out/campus.calls $out/drag.calls | versioned
}

nm $out/libclash.a | versioned > $out/built
versions_run > $out/native
versions_run hosts/c/older_processor.c > $out/older

echo "The run as an older processor has to reach every function for one, and the native run none."
grep '_v2$' $out/built > $out/built_for_older
grep '_v2$' $out/older | diff $out/built_for_older -
if grep '_v2$' $out/native; then exit 1; fi

echo "The library mustn't have a third version, which neither run might reach."
if grep -E '_v([^23]|[0-9]{2})' $out/built; then exit 1; fi
sort -u $out/native $out/older | diff $out/built -
