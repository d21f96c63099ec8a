#!/bin/sh
# Takes one edit from its commit to its readers, through the built program and real files.
set -eu

expect_output() {
  [ "$1" = "$2" ] || { echo "expected $2, but got $1"; exit 1; }
}

commit() { echo "$1" | "$PROGRAM" site commit; }

"$PROGRAM" site init
expect_output "$(commit '{"author":"mona","changes":{"bags/fee":{"to":{"en":"Free"}}}}')" \
  '{"commits":[1],"released":[]}'
expect_output "$("$PROGRAM" site read)" '{"snapshot":1,"pages":{}}'

pair='{"passage":"bags/fee","version":1,"en":"Free","ar":"مجانا"}'
expect_output "$(commit '{"author":"omar","translations":['"$pair"']}')" \
  '{"commits":[2],"released":[1]}'
expect_output "$("$PROGRAM" site read bags)" '{"snapshot":2,"pages":{"bags":['"$pair"']}}'

code=0
commit '{"author":"lee","changes":{"bags/fee":{"to":{"en":"Ten"}}}}' 2> /dev/null || code=$?
expect_output "$code" 1
