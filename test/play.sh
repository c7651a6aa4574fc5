#!/bin/sh
# Starts the built server, opens its first screen in Chromium, and saves a picture in tmp/frames.png.
# It fails on a 500, or if the page is blank, or logs or throws an error.
# It's skipped if Chromium doesn't start. To have it fail instead, as in CI, remove --skip-without-chromium.
cd "$(dirname "$0")/.." || exit

# Chromium's helpers go on writing to its profile for a moment after it's stopped, and the picture
# taker fails if it can't remove its own profile at once. So Chromium is started with one of ours,
# which is removed when the helpers have ended.
PLAY_FOLDER=$(mktemp -d) || exit
PLAY_BROWSER=${CHROME:-${CHROME_PATH:-chromium}}
CHROME=$PLAY_FOLDER/start-browser
export PLAY_FOLDER PLAY_BROWSER CHROME
cat >"$CHROME" <<'END'
#!/bin/sh
for word; do
  shift
  case $word in --user-data-dir=*) word=--user-data-dir=$PLAY_FOLDER/profile ;; esac
  set -- "$@" "$word"
done
exec "$PLAY_BROWSER" "$@"
END
chmod +x "$CHROME"

clean_up() {
  for _ in $(seq 100); do
    pgrep -f -- "--user-data-dir=$PLAY_FOLDER/profile" >/dev/null || break
    sleep 0.1
  done
  rm -rf "$PLAY_FOLDER"
}
trap clean_up EXIT

node "$STET_ROOT/web/browser/screenshots.mjs" --skip-without-chromium "$PROGRAM" tmp/frames.png
