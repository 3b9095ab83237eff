#!/bin/sh
# Starts the built server, opens its first screen in Chromium, and saves a picture in tmp/frames.png.
# It fails on a 500, or if the page is blank, or logs or throws an error.
# It's skipped if Chromium doesn't start. To have it fail instead, as in CI, remove --skip-without-chromium.
cd "$(dirname "$0")/.." || exit

# When it's done, the screenshot tool kills Chromium's main process and removes the profile folder that it made.
# Chromium's network process lives a moment longer and writes there, so on a busy machine the removal fails.
# So Chromium gets another profile, which stays until the next run.
PLAY_BROWSER=${CHROME:-${CHROME_PATH:-$(command -v chromium || command -v chromium-browser || command -v google-chrome)}}
if [ -n "$PLAY_BROWSER" ]; then
  export PLAY_BROWSER PLAY_PROFILE="$PWD/tmp/play/profile" CHROME="$PWD/tmp/play/chromium"
  rm -rf tmp/play && mkdir -p tmp/play || exit
  cat > "$CHROME" <<'END' && chmod +x "$CHROME" || exit
#!/bin/sh
for arg; do
  shift
  case $arg in --user-data-dir=*) arg=--user-data-dir=$PLAY_PROFILE ;; esac
  set -- "$@" "$arg"
done
exec "$PLAY_BROWSER" "$@"
END
fi

exec node "$STET_ROOT/web/browser/screenshots.mjs" --skip-without-chromium "$PROGRAM" tmp/frames.png
