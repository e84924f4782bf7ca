#!/bin/sh
# Follows README.md's first example as a newcomer would, and checks that it prints what's shown.
set -eu

package=$(pwd)
folder=$(mktemp -d)
trap 'rm -rf "$folder"' EXIT

block() {
  sed -n "/^\`\`\`$1\$/,/^\`\`\`\$/p" "$package/README.md" | grep -v '^```'
}

mkdir "$folder/soundroute"
cp -R ./*.stet core "$folder/soundroute"
cd "$folder"
eval "$(block sh)"
block stet > src/main.stet
stet run > "$folder/printed"
block text | diff - "$folder/printed"
