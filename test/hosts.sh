#!/bin/sh
# Builds the library for C++, and runs the caller and its tests. It runs in the package's folder.
set -eu

stet build --lib c recue.stet -o dist/c
cc -O2 -c dist/c/recue_rt.c -o dist/recue_rt.o
cc -O2 -c dist/c/recue_try.c -o dist/recue_try.o

build() {
  c++ -std=c++17 -O2 -Wall -Wextra -Werror -Idist/c "hosts/cpp/$1.cpp" \
    dist/recue_rt.o dist/recue_try.o dist/c/librecue.a -pthread -o "dist/$1"
}

build recue_test
dist/recue_test

build long_show_test
dist/long_show_test

build cue_sheet

# The README shows the sample's cue sheet.
sed -n '/^Opening:/,/ interrupts /p' README.md > dist/wanted.txt
dist/cue_sheet 4 < hosts/cpp/sample.txt > dist/sheet.txt
diff dist/wanted.txt dist/sheet.txt

refuses() {
  status=0
  printf "$1" | dist/cue_sheet 2 2> dist/error.txt || status=$?
  test "$status" = 1
  echo "cue_sheet: $2" | diff - dist/error.txt
}

refuses '' "the capture has no frames"
refuses '0 1\n' "line 1: '2' isn't a number from 1 to 1"
refuses '0 1 256\n' "line 1: '256' isn't a number from 0 to 255"
refuses '0 1 2\n\n5 1\n' "line 3: the frame has the wrong number of channels"
