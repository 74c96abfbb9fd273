#!/bin/sh
# Adds the package to a new project, as a teacher would, and then proves, releases and runs that.
# This project's own proofs don't show that it works, since a caller proves the package over again.
#
# Usage: release.sh [MAIN EXPECTED], for a caller's source and what it should print. The default is
# a caller that runs nothing, so it has little to prove. release_lessons.sh has the others.
set -e
package=$(cd "$(dirname "$0")/.." && pwd)
work=$(mktemp -d)
trap 'rm -rf "$work"' EXIT
stet new "$work/lesson" tool empty > /dev/null

if [ $# = 2 ]; then
  cp "$1" "$work/lesson/src/main.stet"
  cp "$2" "$work/expected"
else
  echo halt > "$work/expected"
  cat > "$work/lesson/src/main.stet" <<'END'
import course/chainvec { Program }

fn main() {
  for line in Program.decode(chainvec.assemble("halt")).listing() { Console.print(line) }
}
END
fi

cd "$work/lesson"
stet add "$package" course/chainvec > /dev/null
stet prove
stet release -o out/lesson
out/lesson > "$work/printed"
diff "$work/expected" "$work/printed"
