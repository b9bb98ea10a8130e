#!/bin/sh
# Runs the built program, $PROGRAM, with helpers that are real processes.
set -eu

# Runs a command, saves what it prints in the files out and err, and checks its exit code.
expect_exit() {
  expected_code=$1
  shift
  code=0
  "$@" > out 2> err || code=$?
  if [ "$code" != "$expected_code" ]; then
    echo "$*: expected exit code $expected_code, but got $code: $(cat out err)"
    exit 1
  fi
}

expect_text() {
  grep -qF -- "$2" "$1" || { echo "expected '$2' in $1, but got: $(cat "$1")"; exit 1; }
}

# This helper runs each file as a script.
printf '#!/bin/sh\nexec sh "$1"\n' > helper
chmod +x helper

mkdir inbox
printf '%s\n' 'printf "text 5\nhello"' > inbox/note
expect_exit 0 "$PROGRAM" inbox catalog --helper ./helper
expect_text out '1 of 1 original complete'
[ "$(cat catalog/text/*.txt)" = hello ]

echo 'echo file endless; echo data 999999999999; cat /dev/zero' > inbox/bomb
echo 'sleep 60' > inbox/stuck
echo 'echo no good >&2; exit 3' > inbox/broken
ln -s note inbox/link
mkfifo inbox/pipe
expect_exit 1 "$PROGRAM" inbox catalog --helper ./helper --max-size 1M --timeout 5s
expect_text out 'bomb: 1 over the size budget'
expect_text out "link: not read: it isn't a regular file"
expect_text out "pipe: not read: it isn't a regular file"
expect_text catalog/catalog.json 'it took too long'
expect_text catalog/catalog.json 'it exited with 3: no good'
[ "$(du -sk catalog | cut -f1)" -lt 500 ]

# Passwords can come through a pipe, as from a password manager.
mkdir safe
echo 'read -r word; [ "$word" = sesame ] || echo locked' > safe/box
echo sesame | expect_exit 0 "$PROGRAM" safe opened --helper ./helper --passwords /dev/stdin

expect_exit 2 "$PROGRAM" inbox catalog --helper ./missing
expect_text err "can't run the helper"
