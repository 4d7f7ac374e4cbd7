# Shared by the scripts in this folder. It has no #! line, so stet doesn't run it as a test.

awk_helpers=$(cat "$(dirname "$0")/helpers.awk")

# Runs an awk program that may use helpers.awk. The other arguments are files, or NAME=VALUE.
run_awk() {
  awk_program=$1
  shift
  awk "$awk_helpers
$awk_program" "$@"
}

# Runs the built program. The limit is on processor time, so a busy machine is fine.
cpu_seconds=30
plan() { (ulimit -t "$cpu_seconds"; "$PROGRAM" "$@"); }

# Prints a grants file. Each argument is NAME=VALUE:
#   count        how many grants there are
#   categories   how many categories there are, of which each grant lists about a quarter
#   starts       each grant starts within this many days
#   days         and lasts up to this many more
#   to_year_end  except for this percent of them, if it's given, which last until the end of 2027
#   total        the most that a total may be
#   cap          the most that a cap may be
#   cap_percent  or instead, the most that it may be as a percent of its grant's total
random_grants() {
  run_awk 'END {
    srand(1)
    print "grant,total,start,end,category,cap"
    for (g = 0; g < count; g++) {
      first = below(starts)
      last = below(100) < to_year_end ? 335 : first + below(days)
      granted = below(100 * total)
      most = cap_percent ? granted * cap_percent / 100 : 100 * cap
      terms = money(granted) "," date(first) "," date(last)
      for (c = 0; c < categories; c++)
        if (rand() < 0.25) print "G" g "," terms ",c" c "," money(below(most))
    }
  }' "$@" /dev/null
}

# Prints an expenses file, with costs of up to 1,000.00. Each argument is NAME=VALUE:
#   count        how many expenses there are
#   categories   how many categories they're spread over
#   days         how many days they're spread over
random_expenses() {
  run_awk 'END {
    srand(2)
    print "id,date,category,amount"
    for (e = 0; e < count; e++)
      print "E" e "," date(below(days)) ",c" below(categories) "," money(below(100000))
  }' "$@" /dev/null
}
