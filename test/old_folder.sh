#!/bin/bash
# Widens the machines in a data folder that was written before there was a WIDEN. That build was
# sent the first four lines below for s. It had the same for t, whose yarn broke in step 3.
set -e
source "$(dirname "$0")/server.bash"
tar -xzf "$(dirname "$0")/data/before_widen.tar.gz"
start_server

replies_to() {
  printf '%s\n' "$@" QUIT | send
}

pattern=(
  'NEW s 3'
  'AT 1 THREAD s 1 moss'
  'AT 2 PASS s right 1 tuck f1-3'
  'AT 3 PASS s left 1 knit f1-3'
  'AT 4 WIDEN s 5'
)
replies_to "${pattern[@]}" > replies
replies_to "${pattern[@]}" 'AT 5 PASS s right 1 knit f1-3 tuck f4' 'CHART s' >> replies
replies_to 'WIDEN t 4' 'MEND t' 'WIDEN t 4' 'PASS t right 1 knit f1-3 tuck f4' >> replies

diff - replies <<'REPLIES'
ERR exists a machine already has that name
ERR place the next step is 4
ERR place the next step is 4
ERR place the next step is 4
OK step 4
ERR exists a machine already has that name
ERR place the next step is 5
ERR place the next step is 5
ERR place the next step is 5
ERR place the next step is 5
OK step 5 empty-passes 0
OK 4
|||o  5 > moss
|||.  3 < moss
ooo.  2 > moss
1234  needles 1-4
ERR stopped the yarn from feeder 1 has to be mended first
OK step 3
OK step 4
OK step 5 empty-passes 0
REPLIES

stop_server
