#!/bin/sh
# Tests the output and exit codes of the built program, $PROGRAM. It runs in an empty folder.
set -eu

# Runs a command, saves what it prints in the files out and err, and checks its exit code.
expect_exit() {
  expected_code=$1
  shift
  code=0
  "$@" > out 2> err || code=$?
  if [ "$code" != "$expected_code" ]; then
    echo "$*: expected exit code $expected_code, but got $code: $(cat err)"
    exit 1
  fi
}

expect_text() {
  grep -qF -- "$2" "$1" || { echo "expected '$2' in $1, but got: $(cat "$1")"; exit 1; }
}

# Writes a family of $1 people, with no exclusions.
crowd() {
  echo 'year: 2027'
  for n in $(seq "$1"); do echo "people: P$n"; done
}

crowd 20 > largest
expect_exit 0 "$PROGRAM" check largest
expect_text out 'There are 895,014,631,192,902,121 legal draws.'

expect_exit 2 "$PROGRAM" check missing
expect_text err 'no such file or folder'

expect_exit 0 "$PROGRAM" chances largest
[ "$(grep -c ' 1/19 ' out)" = 380 ]

# Among twenty, two givers who have the same two choices could each work out the other's gift.
{
  crowd 20
  for giver in 1 2; do
    for n in $(seq 1 18); do [ "$n" = "$giver" ] || echo "never: P$giver -> P$n"; done
  done
} > rivals
expect_exit 0 "$PROGRAM" check rivals
expect_text err 'warning: P1 could work out from their own slip who P2 drew.'
[ "$(wc -l < err)" -eq 2 ]

# The largest family gets advice, even when no one exclusion is enough to drop.
{
  crowd 20
  for n in $(seq 2 20); do echo "never: P1 -> P$n"; echo "2026: P1 -> P$n"; done
} > stuck
expect_exit 1 "$PROGRAM" check stuck
expect_text out "Option 1 allows 47,106,033,220,679,059 draws, and 1 gift couldn't be secret:"
[ "$(grep -c '^  remove ' out)" = 2 ]

# Everyone gives once and receives once, and only the organizer can open the files.
umask 000
expect_exit 0 "$PROGRAM" draw largest --out xmas
[ "$(ls xmas/slips | wc -l)" -eq 20 ]
[ "$(cat xmas/slips/* | grep -o 'present to P[0-9]*' | sort -u | wc -l)" -eq 20 ]
[ -z "$(find xmas ! -perm 600 ! -perm 700)" ]

# The number in the record gives the same draw again.
number=$(sed -n 's/^# Draw number \([0-9]*\) of.*/\1/p' xmas/record.txt)
expect_exit 0 "$PROGRAM" draw largest --out again --number "$number"
diff -r xmas again

# The longest name that's accepted has room on a real disk.
longest=$(printf '%0251d' 0)
{ crowd 2; echo "people: $longest"; } > wordy
expect_exit 0 "$PROGRAM" draw wordy --out roomy
[ -s "roomy/slips/$longest.txt" ]

# A fair command misses one of these two draws in 60 tries less than once in 10^17 runs.
crowd 3 > three
for try in $(seq 60); do expect_exit 0 "$PROGRAM" draw three --out "try$try"; done
[ "$(cat try*/record.txt | grep 'Draw number' | sort -u | wc -l)" -eq 2 ]

# No slip is written unless the organizer has been warned that it isn't secret.
crowd 2 > two
expect_exit 3 sh -c '"$0" draw two --out unwarned 2> /dev/full' "$PROGRAM"
[ ! -e unwarned ]

# Nor is one written if a warning of what a slip gives away is lost.
expect_exit 3 sh -c '"$0" draw three --out unwarned 2> /dev/full' "$PROGRAM"
[ ! -e unwarned ]

# Nor if any kind of note is lost. Six people get no warning, so the notes are all there is to lose.
crowd 6 > six
expect_exit 0 sh -c '"$0" draw six --out quiet 2> /dev/full' "$PROGRAM"
for lines in '2026: P1 -> P22\n2026: P22 -> P1' '2026: P1 -> P2' 'people: Ann and Bob' \
  'remember: 2' '2026: P1 -> P2\n2026: P2 -> P1\n2026: P1 -> P3\n2026: P3 -> P1'; do
  printf '%b\n' "$lines" > doubtful
  expect_exit 3 sh -c '"$0" draw six doubtful --out unwarned 2> /dev/full' "$PROGRAM"
  [ ! -e unwarned ]
done

# Nor if the redraw's own warning is lost.
expect_exit 3 sh -c '"$0" redraw six --from quiet/record.txt --out unwarned 2> /dev/full' "$PROGRAM"
[ ! -e unwarned ]

# When one of twenty makes way for a newcomer, one other gift changes, and no size shows whose.
sed 's/P20/P21/' largest > replaced
expect_exit 0 "$PROGRAM" redraw replaced --from xmas/record.txt --out mended
expect_text out 'Left: P20.'
expect_text out 'Joined: P21.'
[ "$(grep -l 'This is the same' mended/slips/* | wc -l)" -eq 18 ]
[ "$(grep -l 'This has changed' mended/slips/* | wc -l)" -eq 1 ]
[ "$(grep -l 'If you have an earlier slip for 2027' mended/slips/*)" = mended/slips/P21.txt ]
[ "$(for n in $(seq 10 19); do wc -c < "mended/slips/P$n.txt"; done | sort -u | wc -l)" -eq 1 ]
[ -z "$(find mended ! -perm 600 ! -perm 700)" ]
diff -r xmas again

# A redraw's number is an ordinary one, even among the most draws that there can be.
number=$(sed -n 's/^# Draw number \([0-9]*\) of.*/\1/p' mended/record.txt)
expect_exit 0 "$PROGRAM" draw replaced --out fresh --number "$number"
diff mended/record.txt fresh/record.txt

# A newcomer can break into any of three gifts. A fair command misses one in 100 tries less than
# once in 10^17 runs.
crowd 4 > four
for try in $(seq 100); do
  expect_exit 0 "$PROGRAM" redraw four --from try1/record.txt --out "retry$try"
done
[ "$(cat retry*/record.txt | grep 'Draw number' | sort -u | wc -l)" -eq 3 ]

# However long one person's list of wishes is, it's passed on whole, and no size shows who has it.
seq 100000 | sed 's/^/wish: P1: gift #/' > wishes
echo 'wish: P2: 茶壶' >> wishes
seq 100000 | sed 's/^/P1 would like: gift #/' > wanted
expect_exit 0 "$PROGRAM" draw largest wishes --out wished
expect_exit 0 "$PROGRAM" redraw replaced wishes --from wished/record.txt --out rewished
for folder in wished rewished; do
  giver=$(sed -n 's/^2027: \(.*\) -> P1$/\1/p' "$folder/record.txt")
  grep 'would like' "$folder/slips/$giver.txt" | cmp - wanted
  [ "$(grep -l 'would like' "$folder"/slips/* | wc -l)" -eq 2 ]

  # The slips differ in size only by their givers' names, and by the line that P21 gets for joining.
  for n in $(seq 19); do echo $(($(wc -c < "$folder/slips/P$n.txt") - ${#n})); done > sizes
  [ "$(sort -u sizes | wc -l)" -eq 1 ]
done
