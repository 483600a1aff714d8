#!/bin/sh
# Starts $REAL_CHROME for test/play.sh, with its profile in a new folder in the script's $TMPDIR.
# The folder that the caller names is removed as soon as Chromium's main process ends, and that
# fails with ENOTEMPTY if its helper processes are still writing there.
profile=$(mktemp -d) || exit
for argument; do
    shift
    case $argument in --user-data-dir=*) argument=--user-data-dir=$profile ;; esac
    set -- "$@" "$argument"
done
exec "$REAL_CHROME" "$@"
