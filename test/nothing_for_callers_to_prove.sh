#!/bin/sh
# A kernel's release has to prove each `proved require` that it reaches, even on a private function,
# along with the claims that those rest on. Such a proof can pass here and fail there, and then the
# kernel can't ship. So write a plain `require`, or `claim if condition { … }`.
set -eu

sources=$(ls ./*.stet process/*.stet core/*.stet core/proofs/*.stet)
if grep -n '^[^/]*proved require' $sources; then
  echo "every kernel's release would have to prove the lines above"
  exit 1
fi
