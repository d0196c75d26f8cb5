#!/bin/sh
# Tests the output and exit codes of the built program, $PROGRAM. It runs in an empty folder.
set -eu

# Runs a command, saves what it prints in the files out and err, and checks its exit code.
expect_exit() {
  expected_code=$1
  shift
  code=0
  "$@" > out 2> err || code=$?
  if [ "$code" != "$expected_code" ]; then
    echo "$*: expected exit code $expected_code, but got $code: $(cat err)"
    exit 1
  fi
}

expect_text() {
  grep -qF -- "$2" "$1" || { echo "expected '$2' in $1, but got: $(cat "$1")"; exit 1; }
}

expect_only() {
  [ "$(cat "$1")" = "$2" ] || { echo "expected only '$2' in $1, but got: $(cat "$1")"; exit 1; }
}

mkdir logs
printf 'pantograph arc\n' > phrases
printf '06:00 pantograph arc\nfault: iced wire\n' > logs/1
printf '06:00 door sensor timeout\nfault: door jam\n' > logs/2
expect_exit 0 "$PROGRAM" train logs --phrases phrases --min-leaf 1
expect_text out 'if "pantograph arc" <= 0:'

# --save can't reach an input through links, even if the file that they name doesn't exist yet.
mkdir links
ln -s ../phrases links/phrases
ln -s ../logs/1 links/log
ln -s ../logs links/folder
ln -s ../logs/new links/dangling
ln -s dangling links/chain
for destination in phrases log folder/new dangling chain; do
  expect_exit 1 "$PROGRAM" train logs --phrases phrases --save "links/$destination"
  expect_text err "--save can't name"
done
test ! -e logs/new

printf '5 iced wire\n' > weights
ln -s ../weights links/weights
ln weights links/hard
for destination in weights hard; do
  expect_exit 1 "$PROGRAM" train logs --phrases phrases --weights weights --save "links/$destination"
  expect_text err "--save can't name the weights file"
done

cp -R logs chosen
ln -s ../chosen links/chosen
ln -s ../chosen/1 links/scored
ln -s ../chosen/new links/unscored
for destination in links/chosen/new links/scored links/unscored chosen/new; do
  for folder in chosen links/chosen; do
    expect_exit 1 "$PROGRAM" train logs --phrases phrases --score-on $folder --save $destination
    expect_text err "--save can't name a file in the --score-on folder"
  done
done
diff -r logs chosen

ln -s ../tree links/tree
expect_exit 0 "$PROGRAM" train logs --phrases phrases --save links/tree
expect_text tree '"faults"'

# A second name for a log changes nothing, so that log can't be both trained on and scored.
mkdir trips
for number in 1 2 3 4; do printf '06:00 pantograph arc\nfault: f%s\n' $number > trips/$number; done
expect_exit 0 "$PROGRAM" train trips --phrases phrases --hold-back 25
mv out without_link
ln -s 4 trips/latest
expect_exit 0 "$PROGRAM" train trips --phrases phrases --hold-back 25
diff without_link out

# It doesn't matter which way a link goes, so long as it ends in the folder.
ln -s . here
for target in ../trips/4 "$PWD/trips/4" "$PWD/here/trips/4"; do
  ln -sf "$target" trips/latest
  (cd here && expect_exit 0 "$PROGRAM" train trips --phrases phrases --hold-back 25)
  diff without_link out
done

# Nor can a second name get a chosen log trained on.
mkdir month
ln trips/4 month/last
expect_exit 0 "$PROGRAM" train trips --phrases phrases --score-on month
expect_text out 'Trained on 3 logs, with 1 held back.'
expect_text out '(3 logs: 1 f1, 1 f2, 1 f3)'

ln -s trips alias
expect_exit 1 "$PROGRAM" train trips --phrases phrases --score-on alias
expect_text err "can't train on 0 logs, with 4 held back"

# A symbolic link can't lead from either folder to the other.
ln -s ../trips/1 month/first
ln -s ../month/last trips/december
expect_exit 1 "$PROGRAM" train trips --phrases phrases --score-on month
expect_text err 'month/first: access is denied'
expect_text err 'trips/december: access is denied'

printf 'fault: elsewhere\n' > outside
ln -s ../outside logs/3
expect_exit 1 "$PROGRAM" train logs --phrases phrases
expect_only err 'fault-tree: logs/3: access is denied'

expect_exit 1 "$PROGRAM" train missing --phrases phrases
expect_text err 'no such file or folder'

expect_exit 1 "$PROGRAM" train 2027/logs --phrases phrases --save unsaved
expect_only err 'fault-tree: 2027/logs: no such file or folder'

expect_exit 0 "$PROGRAM" --help
expect_text out usage
