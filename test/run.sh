#!/bin/sh
# Tests the output and exit codes of the built program, $PROGRAM. It runs in an empty folder.
set -e
set -u

# Runs a command, saves what it prints in the files out and err, and checks its exit code.
expect_exit() {
  expected_code=$1
  shift
  code=0
  "$@" > out 2> err || code=$?
  if [ "$code" != "$expected_code" ]; then
    echo "$*: expected exit code $expected_code, but got $code: $(cat err)"
    exit 1
  fi
}

expect_text() {
  grep -qF -- "$2" "$1" || { echo "expected '$2' in $1, but got: $(cat "$1")"; exit 1; }
}

cat > editions.csv <<END
series,edition,base,2024-01,2024-02
jobs,2024-02-02,,150,
jobs,2024-03-08,,152,-9223372036854775807
END
cat > sheared.csv <<END
series,edition,base,period,1,2
jobs,2024-02-02,,,,
jobs,2024-03-08,,,,
jobs,,,2024-01,150,152
jobs,,,2024-02,-9223372036854775807,
END
expect_exit 0 "$PROGRAM" shear editions.csv
diff sheared.csv out
expect_exit 0 "$PROGRAM" unshear - < sheared.csv
diff editions.csv out

expect_exit 2 "$PROGRAM" shear missing
expect_text err 'no such file or folder'

# Runs `known` on a file that holds $1 at first, and $2 by the time its rows are read. The program
# opens the pipe after it has read the file's header, and waits there until the file is written.
expect_change_noticed() {
  printf '%b' "$1" > live.csv
  touch -t 202401010000 live.csv
  rm -f pipe
  mkfifo pipe
  { printf '%b' "$2" > live.csv; echo series,edition,base; } > pipe &
  expect_exit 2 "$PROGRAM" known live.csv pipe
  wait
  expect_text err live.csv
  diff /dev/null out
}

march='series,edition,base,2024-01,2024-02\njobs,2024-03-08,'
april='series,edition,base,2024-02,2024-03\njobs,2024-04-05,'
expect_change_noticed "$march,150,152\n" "$april,153,160\n"
expect_change_noticed "$march,98,99\n" "$march,1098,1099\n"
expect_change_noticed "$march,150,1" "$march,150,152\n"

expect_exit 0 "$PROGRAM" --help
expect_text out usage
