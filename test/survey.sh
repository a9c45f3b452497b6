#!/bin/sh
# Runs a survey of 20,000 targets, each with its own cleanup command, through the built program,
# $PROGRAM. That takes a second or two, and most of a minute if each duty costs a whole pass.
set -eu

awk 'BEGIN {
  print "setup dome \"OPEN\" cleanup \"CLOSE\""
  for (i = 0; i < 20000; i++) {
    printf "block {\n setup file \"OPEN FILE %d\" cleanup \"CLOSE FILE %d\"\n", i, i
    printf " do \"SLEW %d\"\n do \"EXPOSE\"\n}\n", i
  }
}' > survey.obs
timeout 15 "$PROGRAM" compile survey.obs > out || { echo "failed, or took over 15 s"; exit 1; }
[ "$(grep -c 'send "CLOSE FILE' out)" = 40000 ]  # Each has one for success and one for failure.
timeout 15 "$PROGRAM" replay survey.obs --fail 80000 > out
grep -qxF 'stop failed: 20,001 setups succeeded, 20,001 cleanups attempted' out

# However a target is written, it should only add the cost of its own lines. Each of these has
# 20,000 duties or more, with few of them open at once, and @ stands for the target's number.
code=0
survey() {
  awk -v before="$1" -v target="$2" -v after="$3" 'BEGIN {
    print "setup dome \"OPEN\" cleanup \"CLOSE\" " before
    count = split(target, parts, "@")
    for (i = 0; i < 20000; i++) {
      for (part = 1; part < count; part++) printf "%s%d", parts[part], i
      print parts[count]
    }
    print after
  }' > survey.obs
  timeout 20 "$PROGRAM" compile survey.obs > out ||
    { echo "failed, or took over 20 s: $1 $2 $3"; code=1; }
}

file='setup file "OPEN @" cleanup "CLOSE @"'
survey '' 'block { setup file@ "OPEN" cleanup "CLOSE" do "SLEW" do "EXPOSE" }' ''
survey '' "block { $file"' setup lamp "ON" cleanup "OFF @" do "EXPOSE" }' ''
survey '' 'if "TARGET @" { '"$file"' do "EXPOSE" } else' '{}'
survey '' 'while "MORE" { '"$file"' if "CLOUDS" { break } do "EXPOSE" }' ''
survey '' "try { $file"' do "EXPOSE" } recover { retry if "AGAIN" }' ''
survey 'while "MORE" {' "block { $file"' if "CLOUDS" { continue } if "DAWN" { return } }' '}'

# These need flags: first some that only last for their target, and then some that are cleared at
# the start of the sequence, and have to stay clear all the way to it.
survey '' "block t { block { $file"' if "KEEP" { hand file to t } } do "EXPOSE" }' ''
optional='block t { if "USE" { '"$file"' hand file to t } if "DAWN" { return } }'
survey '' "$optional" ''
survey 'while "MORE" {' "$optional" '}'
exit $code
