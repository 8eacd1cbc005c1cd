#!/bin/sh
# Adds the package to a new project as README.md says to, with no grants, and uses it from there.
set -eu

package=$PWD
project=$(mktemp -d)
trap 'rm -rf "$project"' EXIT

# Prints one of README.md's code blocks, given its language and its number among those.
readme_block() {
  awk -v fence="\`\`\`$1" -v wanted="$2" \
    '/^```/ { inside = ($0 == fence && ++seen == wanted); next } inside' "$package/README.md"
}

cd "$project"
stet new . tool empty
stet add "$package" local/excursions

for example in 1 2; do
  echo "README.md's example $example prints what's shown below it"
  readme_block stet "$example" > src/main.stet
  readme_block text "$example" > expected.txt
  test -s expected.txt
  stet run src/main.stet > printed.txt
  diff expected.txt printed.txt
done

# The proof that an episode closes once is about one monitor, so it relies on there being no copies.
echo "a monitor can't be finished twice"
cat > src/main.stet <<'END'
import local/excursions { Level, Limit, Monitor }

fn main() {
  monitor = Monitor.new(Limit { side: :above, warning: Level { trigger: 0, recovery: 0 } })
  if monitor.finish() is some(episode) { Console.print("{episode.start}") }
  // again
}
END
stet check
sed 's|// again|_ = monitor.finish()|' src/main.stet > twice.txt
mv twice.txt src/main.stet
if stet check > refusal.txt 2>&1; then
  echo "the second finish was allowed" >&2
  exit 1
fi
cat refusal.txt
grep -q 'use-after-move: `monitor`' refusal.txt
