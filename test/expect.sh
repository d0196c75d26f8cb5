# What the shell scripts share. Each script runs in an empty folder, with the built program in
# $PROGRAM.
set -eu

# Runs a command, saves what it prints in the files out and err, and checks its exit code.
expect_exit() {
  expected_code=$1
  shift
  code=0
  "$@" > out 2> err || code=$?
  if [ "$code" != "$expected_code" ]; then
    echo "$*: expected exit code $expected_code, but got $code: $(cat err)"
    exit 1
  fi
}

expect_text() {
  grep -qF -- "$2" "$1" || { echo "expected '$2' in $1, but got: $(cat "$1")"; exit 1; }
}

expect_only() {
  [ "$(cat "$1")" = "$2" ] || { echo "expected only '$2' in $1, but got: $(cat "$1")"; exit 1; }
}

# Runs each of these functions in a folder of its own, which has just a phrases file and two logs.
run_checks() {
  for check in "$@"; do
    (
      mkdir -p "$check/logs"
      cd "$check"
      printf 'pantograph arc\n' > phrases
      printf '06:00 pantograph arc\nfault: iced wire\n' > logs/1
      printf '06:00 door sensor timeout\nfault: door jam\n' > logs/2
      "$check"
    )
  done
}
