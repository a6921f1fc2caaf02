# What the scripts in test/ and slow/ share. They try the built program, on jobs that are too large
# for the .tests files or that have to be timed. A new case goes in the script for what it checks:
#
#   answers.sh         a job prints the known results
#   faults.sh          faults make no difference to them
#   chosen_tables.sh   --tables prints, and works on, only what it should
#   many_slices.sh     many slices or computers stay quick
#   slow_network.sh    a long --max-delay stays quick
#   lost_output.sh     output that can't be written is reported
#
# A case that takes about a minute or more goes in slow/, under the same name, and so does
# memory.sh, which measures the peak. The gate leaves those out: run `stet build && slow/NAME.sh`.
#
# summaries/ has the known summary of each game on each board, with spaces for tabs. They're the
# owner's, apart from simple_10.txt and the tables of four or five pieces in international_10.txt.
# The model is too slow for those, so they come from a run, in which the program checked every entry
# against its moves.
set -eu

project=$(cd "$(dirname "$0")/.." && pwd)
PROGRAM=$(realpath "${PROGRAM:-$project/tmp/main}")
scratch=$(mktemp -d)
trap 'rm -r "$scratch"' EXIT
cd "$scratch"

heavy_faults='--loss 30 --repeats 50 --crashes 5 --handovers 30'

# try OPTION...
# Expects the program to succeed, and to print what's on standard input, where a space stands for a
# tab. Its standard error is left in `errors`. If `measure` is set, it runs under that command.
try() {
  echo "trying $*"
  tr ' ' '\t' > wanted
  ${measure:-} "$PROGRAM" "$@" > found 2> errors || { tail -n 5 errors; return 1; }
  cmp wanted found || { diff wanted found | head -n 20; return 1; }
}

# within SECONDS COMMAND...
# Limits each run's own processor time, so it doesn't matter what else the machine is doing.
within() (
  ulimit -t "$1"
  shift
  "$@"
)

# summary_up_to GAME PIECES
# Prints the known summary of the tables with up to so many pieces. Each letter of a name is a
# piece in the international game, and each number counts them in the simple one.
summary_up_to() {
  awk -v most="$2" '{
    split($1, sides, "v")
    pieces = $1 ~ /[KM]/ ? length($1) - 1 : sides[1] + sides[2]
    if (NR == 1 || pieces <= most) print
  }' "$project/test/summaries/$1.txt"
}

# summary_of GAME NAME,NAME...
# Prints the known summary of just these tables.
summary_of() {
  grep -E "^(table|$(echo "$2" | tr , '|')) " "$project/test/summaries/$1.txt"
}
