# What the scripts that time the built program, $PROGRAM, have in common.

# There are 60 machines, one for each of the tags O0 to O29 with each of R and D. The first
# fifteen of those tags are the group Mac, and the rest are Win.
awk 'BEGIN {
  for (os = 0; os < 15; os++) { mac = mac " O" os; win = win " O" (os + 15) }
  print "dimension os =" mac win
  print "dimension build = R D"
  print "group Mac =" mac
  print "group Win =" win
  for (os = 0; os < 30; os++) print "machine r" os " = O" os " R\nmachine d" os " = O" os " D"
}' > machines

# An ordinary list takes 0.2 seconds where the limits were chosen. They grow in step with its time,
# to allow for a slower machine, or for the development build that's tested without --thorough.
awk 'BEGIN {
  for (t = 0; t < 200000; t++) {
    print "dom/" t % 2000 "/" t ".html" > "tests"
    if (t % 10 == 0) print "[ O" t % 30 " ] dom/" t % 2000 "/" t ".html [ Crash ]"
  }
}' > ordinary
percent=$( ("$PROGRAM" ordinary --tests tests --machines machines; times) | awk -F '[ms ]+' 'END {
  percent = int((($1 + $3) * 60 + $2 + $4) / 0.2 * 100)
  print (percent < 100 ? 100 : percent)
}')

# Audits the list $1 against the files tests and machines, within $2 seconds of CPU time, and leaves
# the report in the file out. $3 is the whole summary, or what follows its colon, and the exit code
# has to go with it. Any other arguments are options.
expect_within() {
  list=$1 seconds=$(($2 * percent / 100)) expected=$3.
  shift 3
  code=0
  (ulimit -t "$seconds"; exec "$PROGRAM" "$list" --tests tests --machines machines "$@") > out \
    || code=$?
  [ "$code" -le 1 ] || { echo "$list: failed with $code, or took over $seconds seconds"; exit 1; }

  summary=$(tail -n 1 out)
  verdict=${summary##*: }
  [ "$summary" = "$expected" ] || [ "$verdict" = "$expected" ] \
    || { echo "$list: expected '$expected', but got '$summary'"; exit 1; }

  if [ "$verdict" = 'no problems.' ]; then due=0; else due=1; fi
  [ "$code" = "$due" ] || { echo "$list: expected exit code $due, but got $code"; exit 1; }
}
