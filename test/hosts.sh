#!/bin/sh
# Builds the library for C++, and runs the caller and its tests. It runs in the package's folder.
set -eu

stet build --lib c recue.stet -o dist/c
cc -O2 -c dist/c/recue_rt.c -o dist/recue_rt.o
cc -O2 -c dist/c/recue_try.c -o dist/recue_try.o

build() {
  c++ -std=c++17 -O2 -Wall -Wextra -Werror -Idist/c "hosts/cpp/$1.cpp" \
    dist/recue_rt.o dist/recue_try.o dist/c/librecue.a -pthread -o "dist/$1"
}

build recue_test
dist/recue_test

build long_show_test
dist/long_show_test pairs &
with_pairs=$!
dist/long_show_test || { kill $with_pairs; exit 1; }
wait $with_pairs

build cue_sheet

# The README shows the sample's cue sheet.
sed -n '/^Opening:/,/ interrupts /p' README.md > dist/wanted.txt
dist/cue_sheet 4 < hosts/cpp/sample.txt > dist/sheet.txt
diff dist/wanted.txt dist/sheet.txt

refuses() {
  status=0
  printf "$1" | dist/cue_sheet 2 2> dist/error.txt || status=$?
  test "$status" = 1
  echo "cue_sheet: $2" | diff - dist/error.txt
}

refuses '' "the capture has no frames"
refuses '0 1\n' "line 1: '2' isn't a number from 1 to 1"
refuses '0 1 256\n' "line 1: '256' isn't a number from 0 to 255"
refuses '0 1 2\n\n5 1\n' "line 3: the frame has the wrong number of channels"

# A pair that opens at 12000, and fades to 42000 in 5 s.
awk 'BEGIN {
  for (time = 0; time <= 8000; time += 25) {
    value = time < 1000 ? 12000 : time < 6000 ? 12000 + 6 * (time - 1000) : 42000
    print time, int(value / 256), value % 256
  }
}' > dist/pan.txt

dist/cue_sheet 1+2 < dist/pan.txt > dist/sheet.txt
diff - dist/sheet.txt <<END
Opening: 46 224
Cue 1 at 1s
  fade 5s: 1+2@42000
END

refuses_marks() {
  status=0
  dist/cue_sheet $1 < dist/pan.txt > dist/sheet.txt 2> dist/error.txt || status=$?
  test "$status" = 1
  test ! -s dist/sheet.txt
  echo "cue_sheet: line 1: $2" | diff - dist/error.txt
}

refuses_marks 1+3 "'3' isn't a number from 1 to 2"
refuses_marks 1+1 "channel 1 is paired twice"
refuses_marks 1+ "'' isn't a number from 1 to 2"
refuses_marks 1+2+1 "'2+1' isn't a number from 1 to 2"
refuses_marks "1+2 2" "channel 2 is a selector, and can't be paired"

# The sample, with its channel 2 as a pair whose fine byte is an eighth channel.
awk '{ print $0, $3 }' hosts/cpp/sample.txt > dist/paired.txt
for marks in "4 2+8" "2+8 4"; do
  dist/cue_sheet $marks < dist/paired.txt > dist/sheet.txt
  grep -q '^  snap: 4@64$' dist/sheet.txt
  grep -q ' 2+8@7710$' dist/sheet.txt
  grep -q 'cue 2 interrupts cue 1 on: 2+8$' dist/sheet.txt
done
