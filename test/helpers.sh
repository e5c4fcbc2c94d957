# Helpers for the scripts beside this file, which read it in. It has no #! line, so it isn't a test.

subids() { "$PROGRAM" --state pool.json "$@"; }

expect_equal() {
  [ "$1" = "$2" ] || { echo "expected '$2', but got '$1'"; exit 1; }
}

# Runs a command on pool.json, and stops unless it exits with this code. What it printed is left in
# the files `out` and `errors`.
expect_exit() {
  expected_code=$1
  shift
  code=0
  subids "$@" > out 2> errors || code=$?
  [ $code = "$expected_code" ] || { echo "$1 exited with $code: $(cat errors)"; exit 1; }
}
