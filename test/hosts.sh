#!/bin/sh
# Builds the library for C++, and runs the caller and its tests. It runs in the package's folder.
set -eu

stet build --lib c recue.stet -o dist/c
cc -O2 -c dist/c/recue_rt.c -o dist/recue_rt.o
cc -O2 -c dist/c/recue_try.c -o dist/recue_try.o

build() {
  c++ -std=c++17 -O2 -Wall -Wextra -Werror -Idist/c "hosts/cpp/$1.cpp" \
    dist/recue_rt.o dist/recue_try.o dist/c/librecue.a -pthread -o "dist/$1"
}

build recue_test
dist/recue_test

build long_show_test
dist/long_show_test pairs &
with_pairs=$!
dist/long_show_test || { kill $with_pairs; exit 1; }
wait $with_pairs

build cue_sheet

# The README shows the sample's cue sheet.
sed -n '/^Opening:/,/ interrupts /p' README.md > dist/wanted.txt
dist/cue_sheet 4 < hosts/cpp/sample.txt > dist/sheet.txt
diff dist/wanted.txt dist/sheet.txt

refuses() {
  status=0
  printf "$1" | dist/cue_sheet 2 2> dist/error.txt || status=$?
  test "$status" = 1
  echo "cue_sheet: $2" | diff - dist/error.txt
}

refuses '' "the capture has no frames"
refuses '0 1\n' "line 1: '2' isn't a number from 1 to 1"
refuses '0 1 256\n' "line 1: '256' isn't a number from 0 to 255"
refuses '0 1 2\n\n5 1\n' "line 3: the frame has the wrong number of channels"

# A pair that opens at 12000, and fades to 42000 in 5 s.
awk 'BEGIN {
  for (time = 0; time <= 8000; time += 25) {
    value = time < 1000 ? 12000 : time < 6000 ? 12000 + 6 * (time - 1000) : 42000
    print time, int(value / 256), value % 256
  }
}' > dist/pan.txt

dist/cue_sheet 1+2 < dist/pan.txt > dist/sheet.txt
diff - dist/sheet.txt <<END
Opening: 46 224
Cue 1 at 1s
  fade 5s: 1+2@42000
END

refuses_marks() {
  status=0
  dist/cue_sheet $1 < dist/pan.txt > dist/sheet.txt 2> dist/error.txt || status=$?
  test "$status" = 1
  test ! -s dist/sheet.txt
  echo "cue_sheet: line 1: $2" | diff - dist/error.txt
}

refuses_marks 1+3 "'3' isn't a number from 1 to 2"
refuses_marks 1+1 "channel 1 is paired twice"
refuses_marks 1+ "'' isn't a number from 1 to 2"
refuses_marks 1+2+1 "'2+1' isn't a number from 1 to 2"
refuses_marks "1+2 2" "channel 2 is a selector, and can't be paired"

# The sample, with its channel 2 as a pair whose fine byte is an eighth channel.
awk '{ print $0, $3 }' hosts/cpp/sample.txt > dist/paired.txt
for marks in "4 2+8" "2+8 4"; do
  dist/cue_sheet $marks < dist/paired.txt > dist/sheet.txt
  grep -q '^  snap: 4@64$' dist/sheet.txt
  grep -q ' 2+8@7710$' dist/sheet.txt
  grep -q 'cue 2 interrupts cue 1 on: 2+8$' dist/sheet.txt
done

# A running light whose frames are 25 ms apart, and are stamped up to 9 ms late.
awk 'BEGIN {
  split("0 9 2 7 1 4 8", late)
  for (frame = 0; frame <= 480; frame++) {
    time = 25 * frame
    beat = time < 1000 ? 0 : time < 11000 ? int((time - 1000) / 250) : 39
    elapsed = time - 1000 - 250 * beat
    moved = elapsed < 0 ? 0 : elapsed < 100 ? int(255 * elapsed / 100 + 0.5) : 255
    for (channel = 0; channel < 4; channel++) level[channel] = 0
    level[beat % 4] = moved
    level[(beat + 3) % 4] = 255 - moved
    print time + late[frame % 7 + 1], level[0], level[1], level[2], level[3]
  }
}' > dist/late.txt

cat > dist/wanted.txt <<END
Opening: 0 0 0 255
Chase 1 at 1s, for 40 steps
  Step of 0.25s
    fade 0.1s: 1@255 4@0
  Step of 0.25s
    fade 0.1s: 1@0 2@255
  Step of 0.25s
    fade 0.1s: 2@0 3@255
  Step of 0.25s
    fade 0.1s: 3@0 4@255
END

for tick in 25 25.0 25.000; do
  dist/cue_sheet tick=$tick < dist/late.txt > dist/sheet.txt
  diff dist/wanted.txt dist/sheet.txt
done

# Each decimal counts, and the tick may be anywhere among the marks.
awk 'BEGIN { for (frame = 0; frame < 2000; frame++) print 23 * frame, 0, 0, (frame < 1000 ? 0 : 64) }' > dist/snap.txt
snaps_at() {
  dist/cue_sheet $1 < dist/snap.txt > dist/sheet.txt
  printf 'Opening: 0 0 0\nCue 1 at %s\n  snap: 3@64\n' "$2" | diff - dist/sheet.txt
}

snaps_at "tick=22.727 1+2 3" 22.727s
snaps_at "1+2 tick=22.7 3" 22.7s
snaps_at "1+2 3 tick=23.05" 23.05s
snaps_at tick=1 23s

refuses_tick() {
  status=0
  dist/cue_sheet $1 < dist/late.txt > dist/sheet.txt 2> dist/error.txt || status=$?
  test "$status" = 1
  test ! -s dist/sheet.txt
  echo "cue_sheet: $2" | diff - dist/error.txt
}

for tick in '' 0 0.5 0.999 1000.001 25.0001 25. .25 -25 +25 25.-0 2.5.0 25ms 2e1 99999999999999999999; do
  refuses_tick "tick=$tick" "'$tick' isn't a tick from 1 to 1000 ms, with up to three decimals"
done

for tick in 33.333 1000; do
  refuses_tick tick=$tick "the tick is wrong, since it changes the recording's length by more than 2% plus one tick"
done

refuses_tick "tick=25 tick=25" "the tick is given twice"

# The last frame is stamped 12001, and this one has another level.
echo 12005 1 0 0 255 >> dist/late.txt
dist/cue_sheet tick=25 < dist/late.txt > dist/sheet.txt
grep -q '^Chase 1 at 1s, for 40 steps$' dist/sheet.txt

# Frames on the first frame's tick can't be moved apart.
printf '0 0\n10 10\n25 20\n' > dist/late.txt
refuses_tick tick=25 "frame 2 differs from the frame before, but is less than half a tick after it"
