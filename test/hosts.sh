#!/bin/sh
# Builds the library for C, and runs the C programs that call it. It runs in the project's folder.
set -eu

stet build --lib c populations.stet -o dist/c

# Takes a program's name, and its folder if that isn't hosts/c.
compile() {
  cc -O2 -Wall -Wextra -Werror -iquote dist/c "${2:-hosts/c}/$1.c" dist/c/populations_rt.c \
    dist/c/libpopulations.a -pthread -o "dist/$1"
}

compile api_test
dist/api_test

compile batch
dist/batch > dist/batch.txt
diff hosts/c/batch.txt dist/batch.txt

compile seasons
dist/seasons > dist/seasons.txt
diff hosts/c/seasons.txt dist/seasons.txt

# README.md's example has to print what it shows.
readme_block() {
  awk -v opening='```'"$1" '$0 == "```" { inside = 0 } inside; $0 == opening { inside = 1 }' README.md
}

readme_block c > dist/example.c
compile example dist
dist/example > dist/example.txt
readme_block text | diff - dist/example.txt

compile undo_test
dist/undo_test

compile rounded_test
dist/rounded_test

compile empty_region_test
dist/empty_region_test

compile europe_test
dist/europe_test 1
dist/europe_test 1 revised
