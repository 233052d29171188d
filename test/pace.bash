# Helpers for the scripts that time exploring against written moves.
corridors="$(dirname "${BASH_SOURCE[0]}")/corridors.txt"
corners='robot r0 1 1; robot r1 39 1; robot r2 1 29; robot r3 39 29'

# Processors' speeds vary with the load, so the runs that are compared share one.
if command -v taskset > /dev/null; then
  taskset -cp "$(cut -d ' ' -f 39 /proc/$$/stat)" $$ > /dev/null
fi

all_explore() { echo "explore r0 $1; explore r1 $1; explore r2 $1; explore r3 $1"; }

# Plays a file, and saves the milliseconds of processor time that it took. It needs its own shell,
# since `time` counts every child that ends meanwhile.
play_timed() (
  TIMEFORMAT=%3U
  { time "$PROGRAM" "$1" > "$1.out"; } 2> "$1.time"
  echo $((10#$(tr -cd 0-9 < "$1.time"))) > "$1.ms"
)

# keeps_pace NAME MOVES COMMANDS, with a ; for each new line. In the 41 by 31 maze, each stretch has
# to make that many moves, and the run may take twice as long as with written moves in their place.
keeps_pace() {
  tr ';' '\n' <<< "$3" | cat "$corridors" - > exploring
  sed -E "s/explore (r[0-9]) [0-9]+/route \1 L$2/" exploring > written

  # They run side by side, so that both feel the same load.
  play_timed written &
  play_timed exploring
  wait $!

  echo "$1: $(< exploring.ms) ms exploring, and $(< written.ms) ms with written moves"
  [ "$(grep -o 'after .*' exploring.out | sort -u)" = "after $2 moves" ] &&
    (($(< exploring.ms) <= 2 * $(< written.ms)))
}
