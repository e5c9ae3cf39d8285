#!/bin/sh
# --help ends the process, so a test that calls main can't read it.
set -e
help=$("$PROGRAM" --help)
echo "$help" | grep -e '--shares .*percentage of its row'
