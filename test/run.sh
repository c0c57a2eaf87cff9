#!/bin/sh
# Runs the built program, $PROGRAM, on a real disk. It starts in an empty folder.
set -eu

# README.md's example.
printf 'offset,density\n0,1.1\n4,1.3\n8,1.5\n' > a1.csv
printf 'offset,density\n1,1.4\n3,1.5\n7,1.7\n' > b1.csv
"$PROGRAM" site init
"$PROGRAM" site seal A1 a1.csv --hole A --top 0 --length 9
"$PROGRAM" site seal B1 b1.csv --hole B --top 4 --length 9
"$PROGRAM" site tie A1@7 B1@2
"$PROGRAM" site publish
"$PROGRAM" site read --version 1 --from 3 --to 20 > out 2> err
printf 'splice_depth,splice_core,offset,density\n4,A1,4,1.3\n8,B1,3,1.5\n12,B1,7,1.7\n' | diff - out
echo 'gap: no core covers 14 to 20 m' | diff - err

cmp a1.csv "site/$("$PROGRAM" site cores | grep ^A1 | cut -d , -f 6)"

# Another program can cut the samples out of the sealed files by the ranges that locate gives.
"$PROGRAM" site locate --from 3 | tail -n +2 | while IFS=, read -r _ _ _ _ _ _ file start end; do
  tail -c "+$((start + 1))" "site/$file" | head -c "$((end - start))"
done > out
printf '4,1.3\n3,1.5\n7,1.7\n' | diff - out

# README.md's example of reading one core.
"$PROGRAM" site read --core B1 > out
printf 'splice_depth,splice_core,offset,density\n6,B1,1,1.4\n8,B1,3,1.5\n12,B1,7,1.7\n' | diff - out

# README.md's example of steering, in a copy of the store.
cp -R site steered
"$PROGRAM" steered exclude A1 --from 5.5 --to 6.5 --reason void
"$PROGRAM" steered tie A1@5.2 B1@0.2
"$PROGRAM" steered prefer A1 --from 7
"$PROGRAM" steered publish
"$PROGRAM" steered locate | cut -d , -f 1-6 > out
diff - out << END
kind,top,bottom,core,from_offset,to_offset
piece,0,5.2,A1,0,5.2
tie,5.2,7,B1,0.2,2
tie,7,9,A1,7,9
piece,9,14,B1,4,9
END

# A store's path may end in /., whether or not its folder exists yet.
mkdir empty
ln -s site link
for store in new empty "$PWD/full" link; do
  "$PROGRAM" "$store/." init
  test "$("$PROGRAM" "$store/." publish)" = "published version 1"
  "$PROGRAM" "$store" mappings > /dev/null
done

# Any two of these ties cross, so of eight that arrive at once, just one is accepted.
"$PROGRAM" site retract 1
for n in 1 2 3 4 5 6 7 8; do
  "$PROGRAM" site tie "A1@$n" "B1@$((9 - n))" > /dev/null 2>> refusals &
done
wait
test "$("$PROGRAM" site ties | grep -c active)" = 1
test "$(grep -c contradicts refusals)" = 7
"$PROGRAM" site verify

# Output that's lost to a full disk is a file that can't be written. So is a lost report of a gap.
exit_code() { "$PROGRAM" site "$@" && echo 0 >&3 || echo $? >&3; }
test "$(exit_code read --to 20 3>&1 > /dev/null 2> /dev/full)" = 3
test "$(exit_code verify 3>&1 > /dev/full 2> /dev/null)" = 3

# A reason with the byte ff is refused. One with U+10FEFF, which stands in for that byte, is kept.
test "$(exit_code exclude A1 --reason "$(printf 'a\377b')" 3>&1 2> /dev/null)" = 2
reason=$(printf 'a\364\217\273\277b')
"$PROGRAM" site exclude A1 --reason "$reason"
test "$("$PROGRAM" site marks | tail -n +2)" = "1,exclude,A1,0,9,$reason,active"
