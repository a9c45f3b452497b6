# Helpers for the scripts that give large inputs to the built program, $PROGRAM.

# Prints a line once for each number that `seq` gives for the other arguments, with that number in
# place of each @. The line may hold line breaks, written as \n.
numbered() {
  line=$1
  shift
  seq "$@" | awk -v line="$line" '
    BEGIN { count = split(line, parts, "@") }
    {
      for (part = 1; part < count; part++) printf "%s%s", parts[part], $0
      print parts[count]
    }'
}

# Runs the program with the other arguments, and saves what it prints in the file out. Fails, and
# names what was being tried, if the program fails or takes longer than this many seconds.
run_within() {
  seconds=$1
  what=$2
  shift 2
  timeout "$seconds" "$PROGRAM" "$@" > out ||
    { echo "failed, or took over $seconds s: $what"; return 1; }
}

# A duty with a name and a cleanup of its own, for `numbered`.
setup='setup s@ "ON" cleanup "OFF @"'
