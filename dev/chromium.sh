#!/bin/sh
# Starts Chromium for test/play.sh, with a profile folder that Stet's screenshot script doesn't remove.
#
# That script kills Chromium's main process and then removes the profile folder that it chose. The
# helper processes may still be writing there, so it can fail with ENOTEMPTY, whatever the page did.
# `stet test` removes TMPDIR, and so this folder, later.
profile=$(mktemp -d "${TMPDIR:-/tmp}/profile.XXXXXX") || exit
for argument; do
  shift
  case $argument in --user-data-dir=*) argument=--user-data-dir=$profile ;; esac
  set -- "$@" "$argument"
done
exec "$REAL_CHROME" "$@"
