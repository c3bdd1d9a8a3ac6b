#!/bin/sh
# A subfolder of a blog that dropped its dates moves away, with one rule for each of its 121 names.
set -eu
. "$(dirname "$0")/helpers"

posts 10 | awk '{ print "folder /blog/" $1 "/ /blog/" }' | uniq > table
seq 300 | sed 's|.*|/blog/talks/p& /talks/p&|' > moves
echo /blog/ > live
move_again 'a subfolder' --max-rules 241
