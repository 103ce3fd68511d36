# What the scripts share. Each reads this from the project's top, and is left in an empty folder.
set -eu
project=$PWD
example=$project/example
scratch=$(mktemp -d)
trap 'rm -rf "$scratch"' EXIT
cd "$scratch"
header=date,shop,order,event,amount,fee,promised

# Prints the example's rules, with a base of 10%.
tenth_held() { sed 's/"base_percent": 0/"base_percent": 10/' "$example/rules.json"; }

# Prints README.md's block of code in the language $1.
readme_block() { sed -n '/^```'"$1"'$/,/^```$/p' "$project/README.md" | grep -v '^```'; }

# Prints a history, whose rows are printed by the awk statements in $1. They can call
# date(year, days), which is that many days after the year's first.
make_history() {
  echo $header
  awk '
    function date(year, days,    month, days_in) {
      split("31 28 31 30 31 30 31 31 30 31 30 31", days_in)
      for (;; year++) {
        days_in[2] = 28 + (year % 4 == 0 && (year % 100 != 0 || year % 400 == 0))
        for (month = 1; month <= 12; month++) {
          if (days < days_in[month]) return sprintf("%d-%02d-%02d", year, month, days + 1)
          days -= days_in[month]
        }
      }
    }
    BEGIN {'"$1"'}'
}

# usage: time_replay RULES HISTORY DATE OUTPUT [LIMIT]
# Writes the statements to OUTPUT, and prints the milliseconds that it took. It fails if the replay
# does, or takes more than LIMIT milliseconds.
time_replay() {
  start=$(date +%s%N)
  timeout "${5:-0}e-3" "$PROGRAM" "$1" "$2" --as-of "$3" > "$4" || return
  echo $((($(date +%s%N) - start) / 1000000))
}
