# What the scripts in test/ share. Each ends with `exit $status`.
status=0

# Runs a command, which has to print a line that matches the pattern. The limit is on processor
# time, so that a busy machine doesn't fail it.
# Usage: expect_within SECONDS PATTERN COMMAND...
expect_within() {
  seconds=$1
  pattern=$2
  shift 2
  if ! output=$(ulimit -t "$seconds" && "$@"); then
    echo "$*: failed, or took more than $seconds s"
    status=1
  elif ! echo "$output" | grep -q "$pattern"; then
    echo "$*: expected $pattern: $output"
    status=1
  fi
}
