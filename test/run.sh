#!/bin/sh
# Tests the output and exit codes of the built program, $PROGRAM. It runs in an empty folder.
set -eu

# Runs a command, saves what it prints in the files out and err, and checks its exit code.
expect_exit() {
  expected_code=$1
  shift
  code=0
  "$@" > out 2> err || code=$?
  if [ "$code" != "$expected_code" ]; then
    echo "$*: expected exit code $expected_code, but got $code: $(cat err)"
    exit 1
  fi
}

expect_text() {
  grep -qF -- "$2" "$1" || { echo "expected '$2' in $1, but got: $(cat "$1")"; exit 1; }
}

printf 'series: Wedges\noutline: 0,0 1,0 1,1\nLeeds = 925\n' > chart
expect_exit 0 "$PROGRAM" chart
mv out printed.svg
expect_text printed.svg '</svg>'

expect_exit 0 "$PROGRAM" --out saved.svg chart
diff printed.svg saved.svg
expect_exit 0 "$PROGRAM" -o piped.svg < chart
diff printed.svg piped.svg

# However the chart arrives, and whichever of its names -o is given, it's kept. So is another
# chart, but an SVG is replaced.
cp chart original
ln -s chart soft
ln chart hard
for command in '"$PROGRAM" chart' '"$PROGRAM" < chart' '"$PROGRAM" /dev/stdin < chart' \
  'cat chart | "$PROGRAM"' 'cat chart | "$PROGRAM" /dev/stdin'
do
  for name in chart ./chart soft hard; do
    expect_exit 2 sh -c "$command -o $name"
    diff original "$name"
  done

  tr 9 8 < chart > other
  expect_exit 2 sh -c "$command -o other"
  expect_text other 'Leeds = 825'

  echo '<svg/>' > other
  expect_exit 0 sh -c "$command -o other"
  diff printed.svg other
done

# The chart file is refused even if it's an SVG.
expect_exit 2 "$PROGRAM" saved.svg -o saved.svg
expect_exit 2 "$PROGRAM" -o saved.svg < saved.svg

# A link is judged by what it leads to, which may not exist yet.
echo 'notes' > target
ln -s target link.svg
expect_exit 2 "$PROGRAM" chart -o link.svg
expect_text err "isn't an SVG"
expect_text target 'notes'
for prepare in 'echo "<svg/>" > target' 'rm target'; do
  sh -c "$prepare"
  expect_exit 0 "$PROGRAM" chart -o link.svg
  diff printed.svg target
done

# Devices and pipes are written to, and so is a standard stream that leads to a file of any kind.
expect_exit 0 "$PROGRAM" chart -o /dev/null
mkfifo pipe
timeout 30 cat pipe > received &
expect_exit 0 "$PROGRAM" chart -o pipe
wait
diff printed.svg received
for stream in /dev/stdout /dev/stderr /dev/fd/1 /dev/fd/2 /proc/self/fd/1 /proc/self/fd/2; do
  [ -e "$stream" ] || continue
  echo '<html>' > page.html
  "$PROGRAM" chart -o "$stream" >> page.html 2>&1
  echo '<html>' | cat - printed.svg | diff - page.html
done

# An empty file isn't taken for the chart when nothing arrives.
: > empty.svg
expect_exit 1 sh -c ': | "$PROGRAM" -o empty.svg'

expect_exit 2 "$PROGRAM" missing
expect_text err 'no such file or folder'

expect_exit 0 "$PROGRAM" --help
expect_text out usage
