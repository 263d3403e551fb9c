# What the scripts share. Each runs in an empty folder, with the built program in $PROGRAM.
#
# These write or change the file `sheet`. LINES have `;` between them.

narrow='selfs 2..4;passes 3..4'

# Starts a sheet of blanks, on which everyone has the same lines: troupe CLUBS JUGGLERS PERIOD LINES.
troupe() {
  awk -v clubs="$1" -v jugglers="$2" -v period="$3" -v lines="$4" 'BEGIN {
    split("Ann Ben Cy Di Ed Flo Gus", names)
    print "clubs " clubs
    for (j = 1; j <= jugglers; j++) {
      printf "juggler %s\nthrows", (j in names ? names[j] : "J" j)
      for (beat = 0; beat < period; beat++) printf " ?"
      print (lines == "" ? "" : ";" lines)
    }
  }' | tr ';' '\n' > sheet
}

# Puts the sheet through a command, such as sed or awk.
change() {
  "$@" sheet > changed
  mv changed sheet
}

# Prints the number of a juggler's last line: last_line_of NAME.
last_line_of() {
  awk -v name="$1" '$1 == "juggler" { is_theirs = $2 == name } is_theirs { last = NR }
    END { print last }' sheet
}

# Adds a line below a juggler's others: give NAME LINE.
give() {
  change awk -v last="$(last_line_of "$1")" -v line="$2" '{ print } NR == last { print line }'
}

# Puts `together` on line 2.
add_together() { change awk '{ print } NR == 1 { print "together" }'; }

# Has each juggler throw one part of a beat after the one above: stagger PARTS.
stagger() {
  change awk -v parts="$1" '{ print } $1 == "juggler" { print "offset " (j++ % parts) "/" parts }'
}

# These run the program, and check what it did.

give_up() {
  echo "$1. It ended with: $(tail -n 1 out) $(tail -n 1 err)"
  echo "The sheet begins: $(tr '\n' ';' < sheet | cut -c 1-1000)"
  exit 1
}

# Runs a command, saves what it prints in the files `out` and `err`, and sets `code`:
# run SECONDS COMMAND... Only processor time counts, so a busy machine doesn't fail it.
run() {
  code=0
  (ulimit -t "$1" && shift && exec "$@") > out 2> err || code=$?
}

# Checks the last run: expect_result EXIT_CODE TEXT. A failure's text goes to standard error.
expect_result() {
  if [ "$1" = 0 ]; then printed=out; else printed=err; fi
  [ "$code" = "$1" ] && grep -qF -- "$2" "$printed" ||
    give_up "Expected exit code $1 and '$2', but got $code, which is over 128 if time ran out"
}

# Runs the sheet: expect_answer SECONDS EXIT_CODE TEXT OPTION...
expect_answer() {
  seconds=$1 expected_code=$2 text=$3
  shift 3
  run "$seconds" "$PROGRAM" sheet "$@"
  expect_result "$expected_code" "$text"
}

# Expects a refusal that names a juggler's last line: expect_blame SECONDS NAME.
expect_blame() { expect_answer "$1" 1 "line $(last_line_of "$2") can't be met"; }
