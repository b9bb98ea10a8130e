#!/bin/sh
# Runs the built program at full size: on the worst that the default budget lets an original do, and
# on thousands of originals with a kill partway through.
set -eu

expect_text() {
  grep -qF -- "$1" out || { echo "expected '$1', but got: $(tail out)"; exit 1; }
}

# This helper runs each file as a script.
printf '#!/bin/sh\nexec sh "$1"\n' > helper
chmod +x helper

mkdir bombs
echo 'echo file a; echo data 999999999999; cat /dev/zero' > bombs/endless
echo 'yes "file a"' > bombs/countless
# It holds 16 copies of itself, so it has a trillion paths within ten levels.
echo 'for n in $(seq 16); do echo file $n; echo data $(wc -c < "$0"); cat "$0"; done' > bombs/nested
"$PROGRAM" bombs first --helper ./helper > out || [ $? = 1 ]
expect_text 'endless: 1 over the size budget'
expect_text 'countless: 1 over the size budget'
expect_text 'nested: 1 over the size budget'
[ "$(du -sm first | cut -f1)" -lt 200 ]

mkdir mail
for n in $(seq 1000 2999); do
  printf '%s\n' "printf 'file own\\ndata 5\\n#$n'; echo file shared" > "mail/$n"
done
timeout -s KILL 1 "$PROGRAM" mail second --helper ./helper --queue 1 > out || true
"$PROGRAM" mail second --helper ./helper --queue 1 --jobs 8 > out
expect_text '2,000 of 2,000 originals complete, with 4,001 files at 6,000 paths'
