#!/bin/sh
# A program that could refund a grant twice has to be refused by the compiler.
set -e
mkdir -p tmp
work=$(mktemp -d tmp/refund.XXXXXX)
trap 'rm -r "$work"' EXIT

builds() {
  cat > "$work/main.stet" <<END
import ../../bandwidth { Branch, Limiter, Uplink }

fn main() {
  show = Branch { name: "solo", guarantee: 9, ceiling: 9, burst: 9 }
  with Limiter = bandwidth.new(Uplink { rate: 9, burst: 9, children: [show] }) {
    grant = bandwidth.find_show("solo").acquire(9)
    $1
  }
}
END
  stet build "$work/main.stet" --dev -o "$work/main" > "$work/log" 2>&1
}

refused() {
  if builds "$1"; then echo "this was accepted: $1"; exit 1; fi
  grep -q "$2" "$work/log" || { cat "$work/log"; exit 1; }
}

builds 'grant.refund(4)' || { cat "$work/log"; exit 1; }
refused 'grant.refund(4); grant.refund(4)' use-after-move
refused 'twin = copy grant; twin.refund(4); grant.refund(4)' unmet-trait
