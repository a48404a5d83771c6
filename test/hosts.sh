#!/bin/sh
# Builds the library for C, and runs the C programs against it. It runs in the package's folder.
set -eu

stet build --lib c sturgeon.stet -o dist/c

compile() {
  cc -O2 -Wall -Wextra -Werror -iquote dist/c "hosts/c/$1.c" dist/c/libsturgeon.a -pthread -lm -o "dist/$1"
}

compile tests
dist/tests

# README.md has to show just this program, and just what it prints.
block_of() { sed -n "/^\`\`\`$1\$/,/^\`\`\`\$/p" README.md | sed '1d;$d'; }
compile example
dist/example > dist/example.txt
block_of c | diff -u - hosts/c/example.c
block_of text | diff -u - dist/example.txt

compile demo
dist/demo > dist/demo.txt
diff -u hosts/c/demo.txt dist/demo.txt

compile large_farm
dist/large_farm 1000 2
dist/large_farm 4 365
