#!/bin/sh
# Builds the library for C, and runs the C programs that call it. It runs in the project's folder.
set -eu

stet build --lib c populations.stet -o dist/c

compile() {
  cc -O2 -Wall -Wextra -Werror -iquote dist/c "hosts/c/$1.c" dist/c/populations_rt.c \
    dist/c/libpopulations.a -pthread -o "dist/$1"
}

compile api_test
dist/api_test

compile batch
dist/batch > dist/batch.txt
diff hosts/c/batch.txt dist/batch.txt

compile seasons
dist/seasons > dist/seasons.txt
diff hosts/c/seasons.txt dist/seasons.txt

compile undo_test
dist/undo_test

compile rounded_test
dist/rounded_test

compile empty_region_test
dist/empty_region_test

compile europe_test
dist/europe_test 1
dist/europe_test 1 revised
