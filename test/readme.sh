#!/bin/sh
# Follows README.md's first run from an empty folder, and expects the output that it shows.
set -eu

package=$PWD
folder=$(mktemp -d)
trap 'rm -rf "$folder"' EXIT

# Takes a language and a number, and prints that one of README.md's blocks in the language.
block() {
  awk -v fence="\`\`\`$1" -v wanted="$2" '
    is_inside && $0 == "```" { exit }
    is_inside { print }
    $0 == fence && ++seen == wanted { is_inside = 1 }
  ' "$package/README.md"
}

cd "$folder"
eval "$(block sh 1 | sed 's/PATH_TO_FIXTURES/"$package"/')"
block stet 1 > src/main.stet

status=0
eval "$(block sh 2)" > "$folder/output" || status=$?
block text 1 | diff - "$folder/output"
if [ "$status" != 1 ]; then
  echo "The example exits with $status, but README.md says 1." >&2
  exit 1
fi
