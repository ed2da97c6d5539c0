# Shared by the scripts, which test the built program, $PROGRAM, in an empty folder.

# Runs a command, saves what it prints in the files out and err, and checks its exit code.
expect_exit() {
  expected_code=$1
  shift
  code=0
  "$@" > out 2> err || code=$?
  if [ "$code" != "$expected_code" ]; then
    echo "$*: expected exit code $expected_code, but got $code: $(cat out err)"
    exit 1
  fi
}

expect_match() {
  grep -qE -- "$2" "$1" || { echo "expected /$2/ in $1, but got: $(cat "$1")"; exit 1; }
}

# python3 may be a wrapper script that takes longer to start than --settle allows.
use_python_itself() {
  mkdir bin
  ln -s "$(python3 -c 'import sys; print(sys.executable)')" bin/python3
  PATH=$PWD/bin:$PATH
}
