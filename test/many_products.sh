#!/bin/sh
# Each of 300 products dropped its /v1/, and moves on to a folder that has a live page under /v1/.
set -eu
. "$(dirname "$0")/helpers"

seq 300 | sed 's|.*|folder /d&/v1/ /d&/|' > table
seq 300 | sed 's|.*|/h&/v1/k|' > live
for page in 1 2 3 4; do seq 300 | sed "s|.*|/d&/p$page /h&/p$page|"; done > moves
move_again '300 products' --max-rules 2700
