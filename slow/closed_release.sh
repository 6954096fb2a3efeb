#!/bin/sh
# Follows README.md's steps for admitting only invited people, in a fresh clone of the last commit.
# Then it runs test/large_plan.py on that release. It takes about a quarter of an hour.
set -eu
clone=$(mktemp -d)
trap 'rm -rf "$clone"' EXIT
git clone --quiet "$(dirname "$0")/.." "$clone"
cd "$clone"

sed -i 's/anyone_may_join = true/anyone_may_join = false/' share/joining.stet
grep -q 'anyone_may_join = false' share/joining.stet
stet release --verify --target x86_64-linux-gnu

mkdir run
cd run
export PORT="${PORT:-18080}"
PROGRAM="$clone/out/main" URL="http://127.0.0.1:$PORT" STET_BEHIND_PROXY=none ../test/large_plan.py
echo "The closed release was made, and works."
