#!/bin/sh
# Runs surveys through the built program. Each has 20,000 targets with a duty or more of their own,
# and few open at once. One takes a few seconds, and most of a minute if each duty costs a pass.
set -eu
. "$(dirname "$0")/helpers.sh"

# Takes what comes before the targets, a target with @ for its number, and what comes after them.
write_survey() {
  {
    echo "setup dome \"OPEN\" cleanup \"CLOSE\" $1"
    numbered "$2" 0 19999
    echo "$3"
  } > survey.obs
}

target='block {\n setup file "OPEN FILE @" cleanup "CLOSE FILE @"\n do "SLEW @"\n do "EXPOSE"\n}'
write_survey '' "$target" ''
run_within 15 'a plain survey' compile survey.obs
[ "$(grep -c 'send "CLOSE FILE' out)" = 40000 ]  # Each has one for success and one for failure.
run_within 15 "a plain survey's replay" replay survey.obs --fail 80000
grep -qxF 'stop failed: 20,001 setups succeeded, 20,001 cleanups attempted' out

# However a target is written, it should only add the cost of its own lines.
code=0
expect_fast() {
  write_survey "$@"
  run_within 20 "$*" compile survey.obs || code=1
}

file='setup file "OPEN @" cleanup "CLOSE @"'
expect_fast '' 'block { setup file@ "OPEN" cleanup "CLOSE" do "SLEW" do "EXPOSE" }' ''
expect_fast '' "block { $file"' setup lamp "ON" cleanup "OFF @" do "EXPOSE" }' ''
expect_fast '' 'if "TARGET @" { '"$file"' do "EXPOSE" } else' '{}'
expect_fast '' 'while "MORE" { '"$file"' if "CLOUDS" { break } do "EXPOSE" }' ''
expect_fast '' "try { $file"' do "EXPOSE" } recover { retry if "AGAIN" }' ''
expect_fast 'while "MORE" {' "block { $file"' if "CLOUDS" { continue } if "DAWN" { return } }' '}'

# These need flags: first some that only last for their target, and then some that are cleared at
# the start of the sequence, and have to stay clear all the way to it.
expect_fast '' "block t { block { $file"' if "KEEP" { hand file to t } } do "EXPOSE" }' ''
optional='block t { if "USE" { '"$file"' hand file to t } if "DAWN" { return } }'
expect_fast '' "$optional" ''
expect_fast 'while "MORE" {' "$optional" '}'
exit $code
