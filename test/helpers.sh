# Shared by the scripts beside it. It has no #! line, so it isn't run as a test itself.

# Runs the program with a time limit, keeps its output in out and err, and checks its exit code.
run() {
  expected_code=$1
  shift
  code=0
  timeout 30 "$PROGRAM" "$@" > out 2> err || code=$?
  if [ "$code" != "$expected_code" ]; then
    echo "$*: expected exit code $expected_code, but got $code"
    [ ! -f my.bas ] || head -c 200 my.bas
    cat err
    exit 1
  fi
}

expect_line() {
  grep -qE -- "$1" out || { echo "expected '$1' in:"; tail -n 50 out; exit 1; }
}
