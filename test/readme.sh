#!/bin/sh
# Makes a project by README.md's commands, and runs each of its examples there. Each has to compile
# with no warning, and print what README.md shows. With the argument "prove", it also proves the
# claims that a program which imports the package proves again. That takes a minute or two.
set -e

package=$(pwd)
work=$(mktemp -d)
trap 'rm -rf "$work"' EXIT
cd "$work"

# Each fenced block goes in a file named for its language and its number, such as stet2.
awk '/^```./ { kind = substr($0, 4); file = kind (++count[kind]); next }
  /^```/ { file = "" }
  file { print > file }' "$package/README.md"
eval "$(sed 's|PATH/TO/THIS/FOLDER|"$package"|' sh1)"

for example in "$work"/stet*; do
  number=${example##*stet}
  if [ "$number" = 1 ]; then
    cp "$example" src/main.stet
  else
    # A later example takes the place of the end of the first.
    { sed '/var network/,$d' "$work/stet1"; cat "$example"; echo '}'; } > src/main.stet
  fi

  stet check > "$work/checked" 2>&1
  if grep warning "$work/checked"; then exit 1; fi
  stet run > "$work/printed"
  diff "$work/text$number" "$work/printed"
  if [ "$1" = prove ]; then stet prove; fi
done
