#!/bin/sh
# Tests the output and exit codes of the built program, $PROGRAM. It runs in an empty folder.
set -eu

# Runs a command, saves what it prints in the files out and err, and checks its exit code.
expect_exit() {
  expected_code=$1
  shift
  code=0
  "$@" > out 2> err || code=$?
  if [ "$code" != "$expected_code" ]; then
    echo "$*: expected exit code $expected_code, but got $code: $(cat err)"
    exit 1
  fi
}

expect_text() {
  grep -qF -- "$2" "$1" || { echo "expected '$2' in $1, but got: $(cat "$1")"; exit 1; }
}

cat > f.ir <<'END'
function f(ptr p) {
top:
  call g()
  return p
dead:
  call gc()
  return
}
collector gc
END
echo 'nogc g' > safe.ir

expect_exit 1 "$PROGRAM" f.ir
expect_text out 'f.ir:3: hazard in f: `p` is held across a call to g'

expect_exit 1 "$PROGRAM" < f.ir
expect_text out '<stdin>:3: hazard in f'

expect_exit 0 "$PROGRAM" f.ir safe.ir
expect_text out '0 hazards in 1 function'

expect_exit 2 "$PROGRAM" missing.ir
expect_text err 'no such file or folder'

# A report that couldn't be written is neither a pass nor a finding.
if [ -w /dev/full ]; then
  expect_exit 3 sh -c '"$PROGRAM" f.ir safe.ir > /dev/full'
  expect_text err 'the report is incomplete'
fi
