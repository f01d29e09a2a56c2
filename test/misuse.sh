#!/bin/sh
# README.md promises that code which drops a step, or reports one twice, doesn't compile. This gives
# such code to the compiler, for each kind of step and each way to report it.
set -eu

mkdir -p tmp
folder=$(mktemp -d tmp/misuse.XXXXXX)
trap 'rm -rf "$folder"' EXIT

# Expects `stet check` to give exactly this error code for a function body, or "none". Comparing
# codes keeps a misuse from passing because it's refused for some other reason, such as a renaming.
expect() {
  cat > "$folder/caller.stet" <<STET
import fixtures

pub type Interrupted {}

pub fn caller(edit run: fixtures.Run<Int, Int, Int>, take step: fixtures.$kind<Int, Int>) {
  $2
}
STET
  output=$(stet check "$folder/caller.stet" 2>&1) && found=none ||
    found=$(echo "$output" | sed -n 's/^[^ ]*: error: \([a-z-]*\): .*/\1/p' | sort -u)
  if [ "$found" != "$1" ]; then
    printf 'With a %s, expected the error %s from: %s\n%s\n' "$kind" "$1" "$2" "$output" >&2
    exit 1
  fi
}

# Takes a kind of step, and the calls that report its success and its failure.
check_kind() {
  kind=$1
  for report in "$2" "$3"; do
    expect none "$report"
    expect not-finished "if step.inputs.is_empty() { $report }"
    expect not-finished "if step.inputs.is_empty() { fail Interrupted {} }; $report"
    expect use-after-move "$report; $2"
    expect use-after-move "$report; $3"
    expect use-after-move "for _ in 0..2 { $report }; panic(\"reported\")"
  done

  expect not-finished "run.cancel()"
  expect unmet-trait "other = copy step; $2; panic(\"{other.inputs.size}\")"
  expect private-field "fixtures.$kind { inputs, .. } = take step"
}

check_kind SetupStep "run.setup_succeeded(step, 1)" "run.setup_failed(step, 1)"
check_kind TestStep "run.test_passed(step)" "run.test_failed(step, 1)"
check_kind TeardownStep "run.teardown_succeeded(step)" "run.teardown_failed(step, 1)"

# A step can't be lost on its way out of `next`, and a run can't be copied to get its steps again.
report="run.teardown_succeeded(step)"
expect not-finished "$report; _ = run.next()"
expect not-finished "$report; if run.next() is :finished { run.cancel() }"
expect unmet-trait "$report; var other = copy run; other.cancel()"
expect type-mismatch "run.test_passed(step)"
