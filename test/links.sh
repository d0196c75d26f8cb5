#!/bin/sh
# Tests the built program with symbolic and hard links on a real disk, both in the folders that it
# reads and as the place to save.
. "$(dirname "$0")/expect.sh"

# Each log has a fault of its own, so the report shows what became of each.
write_trips() {
  mkdir trips
  for number in 1 2 3 4; do
    printf '06:00 pantograph arc\nfault: f%s\n' $number > trips/$number
  done
}

# That holds even if the file that a link names doesn't exist yet.
save_cannot_reach_the_phrases_or_logs() {
  mkdir links
  ln -s ../phrases links/phrases
  ln -s ../logs/1 links/log
  ln -s ../logs links/folder
  ln -s ../logs/new links/dangling
  ln -s dangling links/chain
  for destination in phrases log folder/new dangling chain; do
    expect_exit 1 "$PROGRAM" train logs --phrases phrases --save "links/$destination"
    expect_text err "--save can't name"
  done
  test ! -e logs/new
}

save_cannot_reach_the_weights() {
  mkdir links
  printf '5 iced wire\n' > weights
  ln -s ../weights links/weights
  ln weights links/hard
  for destination in links/weights links/hard; do
    expect_exit 1 "$PROGRAM" train logs --phrases phrases --weights weights --save $destination
    expect_text err "--save can't name the weights file"
  done
}

save_cannot_reach_the_chosen_logs() {
  mkdir links
  cp -R logs chosen
  ln -s ../chosen links/chosen
  ln -s ../chosen/1 links/scored
  ln -s ../chosen/new links/unscored
  for destination in links/chosen/new links/scored links/unscored chosen/new; do
    for folder in chosen links/chosen; do
      expect_exit 1 "$PROGRAM" train logs --phrases phrases --score-on $folder --save $destination
      expect_text err "--save can't name a file in the --score-on folder"
    done
  done
  diff -r logs chosen
}

save_follows_any_other_link() {
  mkdir links
  ln -s ../tree links/tree
  expect_exit 0 "$PROGRAM" train logs --phrases phrases --save links/tree
  expect_text tree '"faults"'
}

# So that log can't be both trained on and scored.
a_second_name_changes_nothing() {
  write_trips
  expect_exit 0 "$PROGRAM" train trips --phrases phrases --hold-back 25
  mv out without_link
  ln -s 4 trips/latest
  expect_exit 0 "$PROGRAM" train trips --phrases phrases --hold-back 25
  diff without_link out

  # It doesn't matter which way a link goes, so long as it ends in the folder.
  ln -s . here
  for target in ../trips/4 "$PWD/trips/4" "$PWD/here/trips/4"; do
    ln -sf "$target" trips/latest
    (cd here && expect_exit 0 "$PROGRAM" train trips --phrases phrases --hold-back 25)
    diff without_link out
  done
}

a_second_name_cannot_get_a_chosen_log_trained_on() {
  write_trips
  mkdir month
  ln trips/4 month/last
  ln -s . here
  ln -s "$PWD/here/trips/4" trips/latest
  expect_exit 0 "$PROGRAM" train trips --phrases phrases --score-on month
  expect_text out 'Trained on 3 logs, with 1 held back.'
  expect_text out '(3 logs: 1 f1, 1 f2, 1 f3)'

  ln -s trips alias
  expect_exit 1 "$PROGRAM" train trips --phrases phrases --score-on alias
  expect_text err "can't train on 0 logs, with 4 held back"
}

a_link_cannot_lead_to_the_other_folder() {
  write_trips
  mkdir month
  ln trips/4 month/last
  ln -s ../trips/1 month/first
  ln -s ../month/last trips/december
  expect_exit 1 "$PROGRAM" train trips --phrases phrases --score-on month
  expect_text err 'month/first: access is denied'
  expect_text err 'trips/december: access is denied'
}

a_link_cannot_lead_outside() {
  printf 'fault: elsewhere\n' > outside
  ln -s ../outside logs/3
  expect_exit 1 "$PROGRAM" train logs --phrases phrases
  expect_only err 'fault-tree: logs/3: access is denied'
}

run_checks \
  save_cannot_reach_the_phrases_or_logs \
  save_cannot_reach_the_weights \
  save_cannot_reach_the_chosen_logs \
  save_follows_any_other_link \
  a_second_name_changes_nothing \
  a_second_name_cannot_get_a_chosen_log_trained_on \
  a_link_cannot_lead_to_the_other_folder \
  a_link_cannot_lead_outside
