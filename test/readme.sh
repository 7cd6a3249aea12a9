#!/bin/sh
# Runs each example of README.md in a new project, which has to print the SQL that's shown after it.
set -eu

package=$PWD
work=$(mktemp -d)
trap 'rm -rf "$work"' EXIT

# Prints the README's block with this language and number.
block() {
  awk -v fence="\`\`\`$1" -v wanted="$2" '
    $0 == "```" { is_inside = 0 }
    is_inside { print }
    $0 == fence { is_inside = (++count == wanted) }
  ' "$package/README.md"
}

stet new "$work/user" tool empty > /dev/null
cd "$work/user"
stet add "$package" db/tabledef > /dev/null
for number in $(seq "$(grep -c '^```stet$' "$package/README.md")"); do
  block stet "$number" > src/main.stet
  printed=$(stet run src/main.stet)
  if [ "$printed" != "$(block sql "$number")" ]; then
    printf 'example %s printed:\n%s\n' "$number" "$printed"
    exit 1
  fi
done
