#!/bin/bash
# Knits the README's sampler on the built server, and checks its chart.
set -e
pattern="$(dirname "$0")/../patterns/sampler.txt"

mkfifo ready
"$PROGRAM" --listen "127.0.0.1:$PORT" > ready &
server=$!
trap 'kill "$server" 2> /dev/null || true' EXIT
read -r -t 30 _ < ready

exec 3<> "/dev/tcp/127.0.0.1/$PORT"
cat "$pattern" >&3
timeout 30 cat <&3 > replies
exec 3<&-

diff - <(grep -v '^OK' replies) <<'CHART'
||||-||||-||||  19 > moss
|^o|-||||-|o^|  18 < moss
||||-||||-||||  14 > moss
||||-\\//-||||  13 < moss
||||-||||-||||  8 > moss
||||-||||-||||  7 < moss
|-|-|-|-|-|-|-  4 > moss
|-|-|-|-|-|-|-  3 < moss
oooooooooooooo  2 > moss
12345678901234  needles 1-14
CHART

kill "$server"
wait "$server"
