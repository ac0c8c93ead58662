#!/bin/sh
# Adds the package to a new project, as a user would, and runs the README's examples there.
set -eu

package=$PWD
project=$(mktemp -d)
trap 'rm -rf "$project"' EXIT
cd "$project"
stet new . tool empty > /dev/null

# The user isn't warned of anything that the README says can't happen.
stet add "$package" local/cuts > added.txt 2>&1 || { cat added.txt; exit 1; }
if grep -i -E 'unproved|panic|terminate' added.txt; then exit 1; fi

run_example() {
  awk -v wanted="$1" '/^```$/ { on = 0 } on; /^```stet$/ { on = ++seen == wanted }' \
    "$package/README.md" > src/main.stet
  stet needs --fix > /dev/null
  stet run > printed.txt
}

# The tests in demo/ try these programs, so README.md mustn't drift from them.
expect_demo() {
  grep -v '^import ' src/main.stet > shown.txt
  grep -v '^import ' "$package/demo/$1.stet" | diff - shown.txt
}

run_example 1
printf '%s\n' '[2, 1]' 'ask' '[1, 3]' '[4, 5]' | diff - printed.txt
run_example 2
expect_demo running
printf '%s\n' '[3, 2]' 'b says hello to 1' | diff - printed.txt
run_example 3
expect_demo watching
printf '%s\n' '[] [0, 1]' '[1, 2]' | diff - printed.txt

# A condition may look its answer up in a list. The package's `must` lines ask no proof of that.
cat > src/main.stet <<'END'
import local/cuts { History }

fn main() {
  history = History.new([[:send("a")], [:receive("a")]])
  answers: List<List<Bool>> = [[true, true], [false, true]]
  Console.print("{history.earliest_cut((process, position) => answers[process][position]) else []}")
  Console.print("{history.latest_cut((process, position) => answers[process][position]) else []}")
}
END
stet prove
stet run > printed.txt
printf '%s\n' '[1, 1]' '[1, 1]' | diff - printed.txt

# A program that may not panic or hang can still be released, whichever calls it makes.
cat > src/main.stet <<'END'
must not panic
must terminate

import local/cuts { History }

fn main() {
  var history = History.new([[:send("a"), :checkpoint]])
  history.add([[], [:receive("a"), :checkpoint]])
  history.add_from([1], [[:checkpoint]])
  history.add_from([3], [[]]) catch fault { Console.print("{fault}") }
  Console.print("{history.ends()}")
  Console.print("{history.rollback_line()}")
  Console.print("{history.useless_checkpoints()}")
  Console.print("{history.earliest_cut((process, position) => process == 0 or position > 0) else []}")
  Console.print("{history.latest_cut((process, position) => process == 1 or position == 0) else []}")
  Console.print("{history.can_restore(0, 1)}")
  Console.print("{history.is_consistent([1, 1])}")
  Console.print("{history.in_flight([1, 0])}")
  _ = history.in_flight([3, 0]) catch fault { Console.print("{fault}") }
  _ = History.new([[:receive("a")]]) catch problem { Console.print("{problem}") }
  history.trim_within([1, 2])
  history.trim_per_log([1]) catch fault { Console.print("{fault}") }
  history.trim_per_log([1, 0], [2, 2])
  history.trim(spares: 1)
  Console.print("{history.start}")
  history.trim()
  Console.print("{History.resume(history.start, history.carried, history.logs).start}")
}
END

# A call that's added to the package has to be added to that program too.
for call in $(sed -n 's/^pub fn \([A-Za-z]*\.\)*\([a-z_0-9]*\).*/\2/p' "$package"/cuts.stet "$package"/src/*.stet); do
  grep -q "\.$call(" src/main.stet || { echo "The program doesn't call $call."; exit 1; }
done

stet release
out/main > printed.txt
diff - printed.txt <<'END'
the addition begins past the end of log 0, which is at 2
[2, 2]
[2, 2]
[]
[1, 1]
[0, 0]
false
true
[a is sent at entry 0 of log 0 and received at entry 0 of log 1]
the cut is past the end of log 0
message a is received at entry 0 of log 0, but no log sends it
the spares have 1 number for 2 logs
[0, 0]
[2, 2]
END
