#!/bin/sh
# A drive that was shipped with no list gets no receipt, and Ann is told why.
. "$(dirname "$0")/helpers.sh"

two_files
report 1 passed
ship
check 2>&1 | grep -F no_list
test "$(status)" = shipped
