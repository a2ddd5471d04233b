# Helpers for the scripts that time a plan. They count processor time, and compare it with that of
# a loose limit on the same map, so that a slow or busy machine doesn't fail them.

# Prints how many seconds any limit may take on this map: 7 times what a loose one does.
time_allowed() (
  "$PROGRAM" plan "$1" --max-walk 1000000 > /dev/null
  times > used
  awk -F '[ms ]+' 'NR == 2 { print int(7 * (60 * ($1 + $3) + $2 + $4)) + 1 }' used
)

# Takes a map, a limit and the seconds that are allowed, and saves the bare route's plan in out.
plan_in_time() {
  (ulimit -t "$3" && "$PROGRAM" plan "$1" --max-walk "$2" --margin 0 > out) \
    || { echo "$1: no plan at a limit of $2 within $3 seconds"; exit 1; }
}
