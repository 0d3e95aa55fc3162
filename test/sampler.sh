#!/bin/bash
# Knits the README's sampler twice on the built server, and checks its chart.
set -e
source "$(dirname "$0")/server.bash"
pattern="$(dirname "$0")/../patterns/sampler.txt"
start_server

knit_sampler() { { echo 'DELETE sampler'; cat "$pattern"; } | send; }

cat > chart <<'CHART'
||||-||||-||||  19 > moss
|^o|-||||-|o^|  18 < moss
||||-||||-||||  14 > moss
||||-\\//-||||  13 < moss
||||-||||-||||  8 > moss
||||-||||-||||  7 < moss
|-|-|-|-|-|-|-  4 > moss
|-|-|-|-|-|-|-  3 < moss
oooooooooooooo  2 > moss
12345678901234  needles 1-14
CHART

knit_sampler > first
diff <(echo "ERR missing there's no such machine"; cat chart) <(grep -v '^OK' first)
knit_sampler > second
diff chart <(grep -v '^OK' second)

stop_server
