#!/bin/sh
# Runs the built program with every sync refused. Unlike the fake disk, this shows anything that the
# runtime itself adds to standard error.
set -eu

if ! strace -o /dev/null true 2> /dev/null; then
  echo "strace is needed to make the syncs fail" > "$SKIP_FILE"
  exit 0
fi

printf 'offset,density\n0,1.1\n4,1.3\n8,1.5\n' > a1.csv
"$PROGRAM" site init
"$PROGRAM" site seal A1 a1.csv --hole A --top 1 --length 9
"$PROGRAM" site publish
cp -R site before

outcome() { "$@" 2>&1 && echo "exit 0" || echo "exit $?"; }

# A development build also logs each call to the disk that fails, which a release doesn't.
unsynced() {
  refusal="inject=fsync,fdatasync,syncfs:error=$error"
  outcome strace -f -o /dev/null -e "$refusal" "$PROGRAM" site "$@" | grep -v '^Disk\..* failed: '
}

for error in EROFS EOPNOTSUPP EINVAL; do
  for command in read locate mappings cores ties marks versions verify; do
    outcome "$PROGRAM" site "$command" > usual
    unsynced "$command" | diff usual -
  done

  test "$(unsynced exclude A1 | tail -n 1)" = "exit 3"
  diff -r before site
done
