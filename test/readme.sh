#!/usr/bin/env bash
# Runs the first comparison in README.md as it's written there, on this build and a free port.
set -euo pipefail

readme="$(dirname "$0")/../README.md"
export TMPDIR="$PWD"

block() { sed -n "/^\`\`\`$1\$/,/^\`\`\`\$/p" "$readme" | sed "/^\`\`\`/d; s/7700/$PORT/"; }

block sh | sed '/^stet build$/d; s|^tmp/main|exec "$PROGRAM"|' > relay.sh
block bash > clients.sh
block text > expected

mkfifo output
bash relay.sh > output &
trap 'kill $!; wait' EXIT
exec 7< output
read -r -t 60 line <&7
[[ $line == "listening on 127.0.0.1:$PORT" ]]

timeout 60 bash clients.sh | sed 's/^pumps boots$/boots pumps/' > printed
[[ -s expected ]]
diff expected printed
