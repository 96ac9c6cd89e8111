#!/bin/sh
# Builds the library, and runs the C++ tests and the small caller against it.
set -eu

work=$(mktemp -d)
trap 'rm -rf "$work"' EXIT

stet build --lib c scorecut.stet -o "$work/c"
cc -O2 -c "$work/c/scorecut_rt.c" -o "$work/c/scorecut_rt.o"
stet build examples/write_sample.stet -o "$work/write_sample"

# Prints README.md's first block of code in a language.
readme_block() {
  awk -v fence='```'"$1" 'inside && $0 == "```" { exit } inside; $0 == fence { inside = 1 }' README.md
}

readme_block cpp > "$work/example.cpp"
readme_block text > "$work/example_output"
for source in hosts/cpp/cutter_test.cpp hosts/cpp/cut_page.cpp "$work/example.cpp"; do
  c++ -std=c++17 -O2 -Wall -Wextra -Werror -I "$work/c" -I hosts/cpp "$source" \
    "$work/c/scorecut_rt.o" "$work/c/libscorecut.a" -pthread -o "$work/$(basename "$source" .cpp)"
done

cd "$work"
./cutter_test

# README.md's example prints what it shows.
./example > listing
diff example_output listing

# The caller saves a strip with its position.
printf 'P4\n# a comment\n16 3\n\0\0\0\201\0\0' | ./cut_page dots > listing
echo 'dots-1.pbm left=8 top=1 staves=0' | diff - listing
printf 'P4\n8 1\n\201' | cmp - dots-1.pbm

# It cuts the sample page as README.md shows.
./write_sample | ./cut_page line > listing
diff - listing <<'END'
line-1.pbm left=32 top=3 staves=3
line-2.pbm left=0 top=1221 staves=2
line-3.pbm left=40 top=1878 staves=1
line-4.pbm left=160 top=2227 staves=1 torn-below
line-5.pbm left=152 top=2595 staves=1 torn-above
END

# With a reach, it numbers border strips separately. This page has 300 rows with a black left edge,
# and a stroke that runs into that.
bordered_page() {
  printf 'P4\n32 300\n'
  for row in $(seq 300); do
    if [ "$row" = 150 ]; then printf '\377\377\377\0'; else printf '\377\0\0\0'; fi
  done
}

bordered_page | ./cut_page --border 8 edge > listing
diff - listing <<'END'
edge-1.pbm left=8 top=149 staves=0 touches-border
edge-border-1.pbm left=0 top=0 border
END
printf 'P4\n16 1\n\377\377' | cmp - edge-1.pbm
bordered_page | ./cut_page --border 0 edge > listing
echo 'edge-1.pbm left=0 top=0 staves=0' | diff - listing

# With a height limit, it numbers and lists pieces as it does other strips. This page has two strokes
# that run into a black left edge.
tall_page() {
  printf 'P4\n32 300\n'
  for row in $(seq 300); do
    case $row in 100 | 200) printf '\377\377\377\0' ;; *) printf '\377\0\0\0' ;; esac
  done
}

for options in '--border 8 --height 100' '--height 100 --border 8'; do
  tall_page | ./cut_page $options tall > listing
  diff - listing <<'END'
tall-1.pbm left=8 top=99 staves=0 touches-border
tall-2.pbm left=8 top=199 staves=0 touches-border
tall-border-1.pbm left=0 top=0 border
END
  printf 'P4\n16 1\n\377\377' | cmp - tall-2.pbm
done

for height in 0 101; do
  tall_page | ./cut_page --border 8 --height "$height" tall > listing
  printf 'tall-1.pbm left=8 top=99 staves=0 touches-border\ntall-border-1.pbm left=0 top=0 border\n' | diff - listing
done

# It refuses a reach or a height limit that's out of range as it does a width, and gives its usage for
# other mistakes.
refuses_arguments() {
  expected_status=$1 message=$2 status=0
  shift 2
  printf 'P4\n32 0\n' | ./cut_page "$@" 2> complaint || status=$?
  [ "$status" = "$expected_status" ]
  echo "$message" | diff - complaint
}

for reach in 9 -1; do
  refuses_arguments 1 'cut_page: the reach has to be from 0 to 8 pixels' --border "$reach" bad
done

refuses_arguments 1 "cut_page: the height limit can't be negative" --height -1 bad

for arguments in '' '--border' '--border 8' '--border 8x bad' 'bad --border 8' '--height' '--height 8' \
  '--height 8x bad' 'bad --height 8' '--border 8 --height' '--height 8 --height 8 bad'; do
  refuses_arguments 2 'usage: cut_page [--border N] [--height N] PREFIX < PAGE.pbm' $arguments
done

# It reports bad input.
refuses() {
  status=0
  printf "$1" | ./cut_page bad 2> complaint || status=$?
  [ "$status" = 1 ]
  echo "cut_page: $2" | diff - complaint
}

refuses 'P1\n1 1\n1' "the input isn't a binary PBM"
refuses 'P4\n8 x\n' 'the PBM header is damaged'
refuses 'P4\n0 1\n' "a page can't be 0 pixels wide"
refuses 'P4\n8 2\n\0' 'the page is cut short at row 1'
refuses 'P4\n8 1\n\0P4' "there's more input after the page"

# It reports a listing that can't be written, since that's the only record of where strips belong.
status=0
printf 'P4\n8 1\n\201' | ./cut_page unlisted 1< /dev/null 2> complaint || status=$?
[ "$status" = 1 ]
echo "cut_page: couldn't list unlisted-1.pbm" | diff - complaint
