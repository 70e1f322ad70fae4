# Helpers for the scripts beside this one. A script writes its cabinet to drawing.csv and defects.

limit=5000
arguments="drawing.csv --limit-ma $limit --defects defects --trace"

# 600 wires, with most kinds of defect.
write_faulty_cabinet() {
  awk 'BEGIN {
    print "output,input,current_ma,settle_ms,never_with"
    for (n = 1; n <= 600; n++)
      print "Q" n ",I" n "," 20 + n % 7 * 10 "," (n % 100 ? 5 : 60) "," (n % 2 ? "Q" n + 1 : "")
  }' > drawing.csv

  cat > defects <<END
open Q17
swap Q101 Q102
invert I250
bridge Q333 Q590
slow Q401 120
sticky Q420 300
flicker I450 5
flicker I500 50
END
}

# Each round starts from all off, keeps to the limit and has no incompatible pair, and the last
# command is all off.
audit_trace() {
  awk -F '[, ]+' -v limit="$limit" '
    function refuse(why) { print why ": " $0; is_bad = 1 }
    NR == FNR { current[$1] = $3; rival[$1] = $5; next }
    $2 == "ms:" && $3 == "all" { is_on = 0 }
    $2 == "ms:" && $3 == "on" {
      if (is_on) refuse("earlier outputs are still on")
      is_on = 1; rounds++; total = 0; split("", live)
      for (i = 4; i <= NF; i++) { live[$i] = 1; total += current[$i] }
      if (total > limit) refuse("over the limit")
      for (output in live) if (rival[output] in live) refuse("incompatible")
    }
    END {
      if (!rounds) refuse("nothing was switched")
      if (is_on) refuse("outputs were left on")
      exit is_bad
    }' drawing.csv trace
}

# Checks the cabinet with any further options, and leaves the rig's commands in the file trace.
# Expects exit code 1, a trace that passes the audit, and the report that's on standard input.
expect_repairs() {
  code=0
  "$PROGRAM" $arguments "$@" < /dev/null > report 2> trace || code=$?
  test "$code" = 1
  audit_trace
  diff - report
}
