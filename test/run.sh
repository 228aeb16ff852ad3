#!/bin/sh
# Tests the output and exit codes of the built program, $PROGRAM. It runs in an empty folder.
set -eu

# Runs a command, saves what it prints in the files out and err, and checks its exit code.
expect_exit() {
  expected_code=$1
  shift
  code=0
  "$@" > out 2> err || code=$?
  if [ "$code" != "$expected_code" ]; then
    echo "$*: expected exit code $expected_code, but got $code: $(cat err)"
    exit 1
  fi
}

expect_text() {
  grep -qF -- "$2" "$1" || { echo "expected '$2' in $1, but got: $(cat "$1")"; exit 1; }
}

printf 'a[^x]\n\n[^x]: b\n' > in
printf 'a[^1]\n\n[^1]: b\n' > expected
expect_exit 0 "$PROGRAM" in
diff expected out

expect_exit 0 "$PROGRAM" in -o saved
diff expected saved

ln -s in link
expect_exit 2 "$PROGRAM" in -o link
expect_text in '[^x]'

expect_exit 2 "$PROGRAM" - -o in < in
expect_text in '[^x]'

# The script has read the title itself, so the program would save the essay without it.
printf 'Title\na\n' > titled
{ read -r _; expect_exit 2 "$PROGRAM" - -o titled; } < titled
expect_text titled Title

# However the source and the output are given, they can't be one file.
cp in original
ln in hard_link
for source in 'in' 'link' 'hard_link' 'expected in' '- < in' '- <> in' '/dev/stdin < in'; do
  for output in '-o in' '-o ./link' '-o hard_link' '>> in' '1<> in' '-o /dev/stdout >> in'; do
    expect_exit 2 sh -c "\"\$PROGRAM\" $source $output"
    cmp in original
  done
done

# A terminal is both input and output too, and so is this.
expect_exit 0 sh -c '"$PROGRAM" - < /dev/null > /dev/null'

expect_exit 0 "$PROGRAM" - -o saved < in
diff expected saved

expect_exit 2 "$PROGRAM" missing
expect_text err 'no such file or folder'

expect_exit 0 "$PROGRAM" --help
expect_text out usage
