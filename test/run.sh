#!/bin/sh
# Tests the output and exit codes of the built program, $PROGRAM. It runs in an empty folder.
set -eu

# Runs a command, saves what it prints in the files out and err, and checks its exit code.
expect_exit() {
  expected_code=$1
  shift
  code=0
  "$@" > out 2> err || code=$?
  if [ "$code" != "$expected_code" ]; then
    echo "$*: expected exit code $expected_code, but got $code: $(cat err)"
    exit 1
  fi
}

expect_text() {
  grep -qF -- "$2" "$1" || { echo "expected '$2' in $1, but got: $(cat "$1")"; exit 1; }
}

printf 'a[^x]\n\n[^x]: b\n' > in
printf 'a[^1]\n\n[^1]: b\n' > expected
expect_exit 0 "$PROGRAM" in
diff expected out

expect_exit 0 "$PROGRAM" in -o saved
diff expected saved

ln -s in link
expect_exit 2 "$PROGRAM" in -o link
expect_text in '[^x]'

expect_exit 2 "$PROGRAM" - -o in < in
expect_text in '[^x]'

# The script has read the title itself, so the program would save the essay without it.
printf 'Title\na\n' > titled
{ read -r _; expect_exit 2 "$PROGRAM" - -o titled; } < titled
expect_text titled Title
{ read -r _; expect_exit 2 "$PROGRAM" - --unused titled; } < titled
expect_text titled Title

# However the source and the output are given, they can't be one file.
cp in original
ln in hard_link
for source in 'in' 'link' 'hard_link' 'expected in' '- < in' '- <> in' '/dev/stdin < in'; do
  for output in '-o in' '-o ./link' '-o hard_link' '>> in' '1<> in' '-o /dev/stdout >> in' \
    '--unused in' '--unused ./link -o saved' '--unused hard_link' \
    '--unused /dev/stdout -o saved >> in'; do
    expect_exit 2 sh -c "\"\$PROGRAM\" $source $output"
    cmp in original
  done
done

# A terminal is both input and output too, and so is this.
expect_exit 0 sh -c '"$PROGRAM" - < /dev/null > /dev/null'

expect_exit 0 "$PROGRAM" - -o saved < in
diff expected saved

printf 'a\n\n[^x]: b\n' > draft
mkdir folder
expect_exit 0 "$PROGRAM" draft -o essay --unused "$PWD/folder/cut"
test "$(cat essay)" = a
test "$(cat folder/cut)" = '[^unused-x]: b'

# However the document and the unused notes are given one file, they can't share it.
ln essay hard_essay
ln -s folder linked_folder
for outputs in '--unused hard_essay -o essay' '--unused essay >> essay' \
  '--unused linked_folder/new -o folder/new' '--unused folder/../new -o new'; do
  expect_exit 2 sh -c "\"\$PROGRAM\" draft $outputs"
  test "$(cat essay)" = a
  test ! -e new
  test ! -e folder/new
done
test -z "$("$PROGRAM" draft --unused /dev/stdout 2> err)"
expect_text err "the document's own file"
expect_exit 0 sh -c '"$PROGRAM" draft --unused /dev/null > /dev/null'

# This link only leads to the other file once that's been saved.
ln -s new dangling
for outputs in '--unused new -o dangling' '--unused dangling -o new'; do
  expect_exit 3 sh -c "\"\$PROGRAM\" draft $outputs"
  cmp new folder/cut
  rm new
done

# A draft isn't taken for the last run's unused notes, however it's named.
for file in in link hard_link; do
  expect_exit 2 "$PROGRAM" --unused "$file" draft
  expect_text err "$file doesn't look like unused notes"
  cmp in original
  test ! -s out
done
expect_exit 2 sh -c 'cat in | "$PROGRAM" - --unused in'
cmp in original
expect_exit 0 "$PROGRAM" draft --unused folder/cut

# A pipe or a standard stream is written, and isn't read first.
echo earlier > log
"$PROGRAM" draft -o essay --unused /dev/stderr 2>> log
expect_text log earlier
expect_text log '[^unused-x]: b'
test "$("$PROGRAM" draft -o essay --unused /dev/stdout 2> err)" = '[^unused-x]: b'

ln -s loop loop
for file in folder loop; do
  expect_exit 3 "$PROGRAM" draft --unused "$file"
  test ! -s out
done

expect_exit 2 "$PROGRAM" missing
expect_text err 'no such file or folder'

expect_exit 0 "$PROGRAM" --help
expect_text out usage
expect_text out '--unused FILE'
