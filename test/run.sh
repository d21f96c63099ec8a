#!/bin/sh
# Tries the built program on real files: an edit's way to its readers, a stale base, a commit after
# an older head is restored, and a copy by hard links.
set -eu

expect_output() {
  [ "$1" = "$2" ] || { echo "expected $2, but got $1"; exit 1; }
}

commit() { echo "$1" | "$PROGRAM" site commit; }

"$PROGRAM" site init
expect_output "$(commit '{"author":"mona","changes":{"bags/fee":{"to":{"en":"Free"}}}}')" \
  '{"commits":[1],"released":[]}'
expect_output "$("$PROGRAM" site read)" '{"snapshot":1,"pages":{}}'

pair='{"passage":"bags/fee","version":1,"en":"Free","ar":"مجانا"}'
expect_output "$(commit '{"author":"omar","translations":['"$pair"']}')" \
  '{"commits":[2],"released":[1]}'
expect_output "$("$PROGRAM" site read bags)" '{"snapshot":2,"pages":{"bags":['"$pair"']}}'

code=0
commit '{"author":"lee","changes":{"bags/fee":{"to":{"en":"Ten"}}}}' 2> /dev/null || code=$?
expect_output "$code" 1

# An older head is restored. What the next commit cuts off is kept, and is as private as it was.
cp site/head old-head
commit '{"author":"lee","changes":{"bags/fee":{"base":1,"to":{"en":"Ten"}}}}' > /dev/null
saved=$(tail -n 1 site/history)
cp old-head site/head
chmod 600 site/history
expect_output "$(commit '{"author":"lee","changes":{"a/b":{"to":{"en":"B"}}}}' 2> errors)" \
  '{"commits":[3],"released":[]}'
expect_output "$(cat errors)" 'tandem: moved 134 bytes past the head from `history` to `cut`'
expect_output "$(cat site/cut)" "$saved"
expect_output "$(ls -l site/cut | cut -c 1-10)" -rw-------

# A copy by hard links and its original each keep their own commits, and their permissions.
cp -al site trial
commit '{"author":"mona","changes":{"new/fee":{"to":{"en":"Fee 60"}}}}' > /dev/null
echo '{"author":"mona","changes":{"new/fee":{"to":{"en":"Fee 90"}}}}' | "$PROGRAM" trial commit > /dev/null
draft='{"passage":"new/fee","version":4,"content":{"en":"Fee %s"},"released":false}'
expect_output "$("$PROGRAM" site drafts new)" "$(printf "$draft" 60)"
expect_output "$("$PROGRAM" trial drafts new)" "$(printf "$draft" 90)"
expect_output "$(ls -l site/history | cut -c 1-10)" -rw-------
