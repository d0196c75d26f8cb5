#!/bin/sh
# Tests that the built program runs, with the right output and exit codes.
. "$(dirname "$0")/expect.sh"

trains() {
  expect_exit 0 "$PROGRAM" train logs --phrases phrases --min-leaf 1
  expect_text out 'if "pantograph arc" <= 0:'
}

refuses_a_missing_folder() {
  expect_exit 1 "$PROGRAM" train missing --phrases phrases
  expect_text err 'no such file or folder'

  expect_exit 1 "$PROGRAM" train 2027/logs --phrases phrases --save unsaved
  expect_only err 'fault-tree: 2027/logs: no such file or folder'
}

gives_help() {
  expect_exit 0 "$PROGRAM" --help
  expect_text out usage
}

run_checks trains refuses_a_missing_folder gives_help
