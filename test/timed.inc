# What the scripts that time the built program, $PROGRAM, have in common.

# There are 60 machines, one for each of the tags O0 to O29 with each of R and D.
awk 'BEGIN {
  for (os = 0; os < 30; os++) tags = tags " O" os
  print "dimension os =" tags
  print "dimension build = R D"
  for (os = 0; os < 30; os++) print "machine r" os " = O" os " R\nmachine d" os " = O" os " D"
}' > machines

# Audits the list $1 against the files tests and machines, and expects the summary to end with $3.
# Any other arguments are options. It gets $2 seconds of CPU time, which a busy machine doesn't use up.
expect_within() {
  list=$1 seconds=$2 verdict=$3
  shift 3
  code=0
  (ulimit -t "$seconds"; exec "$PROGRAM" "$list" --tests tests --machines machines "$@") > out \
    || code=$?
  [ "$code" -le 1 ] || { echo "$list: failed with $code, or took over $seconds seconds"; exit 1; }
  found=$(tail -n 1 out | sed 's/.*: //')
  [ "$found" = "$verdict." ] || { echo "$list: expected '$verdict.', but got '$found'"; exit 1; }
}
