#!/bin/sh
# Another project has to be able to add this package as README.md says, without trusting it, and run
# the examples there and on the pages that it links to.
set -e
package=$(pwd)
work=$(mktemp -d)
trap 'rm -r "$work"' EXIT
cd "$work"
stet new . tool empty > /dev/null
stet add "$package" podcasts/bandwidth > /dev/null
echo '  may use Clock, Timer, tasks' >> package.stet
example() {
  awk '/^```/ { on = /stet/; next } on' "$package/$1" > src/main.stet
}

example README.md
cat >> src/main.stet <<END

fn _make(uplink: Uplink) -> bandwidth.Shared fails bandwidth.BadPlan { bandwidth.new(uplink) }

fn _find() -> bandwidth.Show fails bandwidth.NoSuchShow uses Limiter { bandwidth.find_show("acme") }
END
stet build src/main.stet -o example
./example | grep 'sent 10 MB'

example docs/changing.md
stet build src/main.stet -o example
./example | grep 'sent 3 MB'

example docs/taking.md
stet build src/main.stet -o example
./example | grep 'sent 2 MB'
