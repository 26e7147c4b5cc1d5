# What the scripts in this folder share. Each keeps its last fetch's standard error in `log`.

fail() {
  echo "$1"
  [ ! -f log ] || tail -n 30 log
  exit 1
}

# The bytes that the calls saved, going by `log` or by the file that's named.
saves() { awk '$2 == "call" { sum += $5 } END { print sum }' "${1-log}"; }
