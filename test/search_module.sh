#!/bin/sh
# Runs the module that the built server sends, as a page would.
node=$(command -v nodejs || command -v node) || {
  echo "the module's tests need Node.js" > "$SKIP_FILE"
  exit 0
}

exec "$node" --experimental-vm-modules --no-warnings "$(dirname "$0")/browser/search.mjs"
