#!/bin/sh
# Starts the built server, opens its first screen in Chromium, and saves a picture in tmp/frames.png.
# It fails on a 500, or if the page is blank, or logs or throws an error.
# It's skipped if Chromium doesn't start. To have it fail instead, as in CI, remove --skip-without-chromium.
cd "$(dirname "$0")/.." || exit

play() { node "$STET_ROOT/web/browser/screenshots.mjs" --skip-without-chromium "$PROGRAM" tmp/frames.png; }

printed=$(play 2>&1)
status=$?
printf '%s\n' "$printed"

# Chromium writes to its temporary profile as it shuts down, and now and then that's just as the
# profile is being removed. Such a run says nothing of the page, so one more decides.
if [ "$status" -eq 2 ] && printf '%s\n' "$printed" | grep -q "stopped: Error: ENOTEMPTY: .*/browser-"; then
  echo "Chromium's profile couldn't be removed, so the page is being opened once more."
  play
  status=$?
fi

exit "$status"
