# Helpers for the scripts that run large inputs. With no #! line, this isn't run as a test itself.

# Runs the script that an awk program prints, and saves its reports in the file out. The caller sets
# $time_limit, in seconds.
simulate() {
  awk "BEGIN { $1 }" | timeout "$time_limit" "$PROGRAM" --show reports > out ||
    { echo "too slow, or failed: $1"; exit 1; }
}

# Checks that $1 lines of the file out match the pattern $2.
expect_count() {
  count=$(grep -c -- "$2" out || true)
  [ "$count" = "$1" ] || { echo "expected $1 lines with '$2', but got $count"; exit 1; }
}
