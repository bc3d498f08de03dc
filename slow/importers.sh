#!/bin/sh
# Releases a program for each kind of node and each choice of calls, with no proofs or settings of
# its own. Which claims an importer proves again, and how long that takes, depends on both.
# Give some kinds of node as arguments to try only those.
set -eu
package=$(cd "$(dirname "$0")/.." && pwd)
work=$(mktemp -d)
trap 'rm -rf "$work"' EXIT

# Prints the type Node, and two of its values.
nodes() {
  case $1 in
    int) set -- 'Int' '0' '1' ;;
    text) set -- 'Text' '"home"' '"work"' ;;
    pair) set -- '(Int, Int)' '(0, 0)' '(0, 1)' ;;
    record)
      echo 'data Stop { name: Text, platform: Int }'
      set -- 'Stop' 'Stop { name: "a", platform: 1 }' 'Stop { name: "b", platform: 2 }'
      ;;
    variant)
      echo 'type Place = depot | stop(Int)'
      set -- 'Place' 'Place.depot' 'Place.stop(1)'
      ;;
    byte) set -- 'u8' '0' '1' ;;
    bool) set -- 'Bool' 'false' 'true' ;;
    optional) set -- 'Int?' 'none' '1' ;;
    nested)
      echo 'data Berth { route: List<Text>, place: (Int, u8), side: Bool? }'
      set -- 'Berth' 'Berth { route: [], place: (0, 0), side: none }' \
        'Berth { route: ["a"], place: (1, 2), side: true }'
      ;;
    list) set -- 'List<Int>' '[0]' '[0, 1]' ;;
  esac

  echo "type Node = $1"
  echo "fn ends() -> (Node, Node) { ($2, $3) }"
}

# Prints statements whose output is 1.
calls() {
  case $1 in
    profile) cat <<'END' ;;
  found = network.profile(from, to, start, end) else return
  Console.print("{found.stretches.size}")
END
    advice) cat <<'END' ;;
  advice = network.advise(from, to, start, end, Fraction(5)) else return
  Console.print("{advice.profile.stretches.size}")
END
    all) cat <<'END' ;;
  network.add_node(to)
  trip = network.search(from, to, start) else return
  found = network.profile(from, to, start, end) else return
  mine = network.follow(from, trip.route.edges, start, end)
  loss = network.worst_loss(from, [0], start, end)
  advice = network.advise(from, to, start, end, Fraction(5), own: [[0]]) else return
  if found.at(start)?.arrival != found.quickest().arrival { return }
  if found.latest_start(trip.arrival)?.departure != start { return }
  if mine.points() != found.points() or loss.amount != advice.worst_loss().amount { return }
  Console.print("{advice.on_clock(Fraction(1)).size}")
END
  esac
}

[ $# -gt 0 ] || set -- int text pair record variant byte bool optional nested list
status=0
for kind in "$@"; do
  for asked in profile advice all; do
    cd "$work"
    stet new "${kind}_$asked" tool empty > log
    cd "${kind}_$asked"
    stet add "$package" roads/rushhour > ../log 2>&1
    cat > src/main.stet <<END
import roads/rushhour { Fraction, Network, TravelTime }

$(nodes "$kind")

fn main() {
  (from, to) = ends()
  (start, end) = (Fraction(0), Fraction(9))
  var network = Network<Node>()
  network.add_edge(from, to, TravelTime.constant(Fraction(13)))
$(calls "$asked")
}
END
    if stet release -o out/program > ../log 2>&1 && [ "$(out/program)" = 1 ]; then
      echo "$kind, $asked: released"
    else
      echo "$kind, $asked: FAILED"
      cat ../log
      status=1
    fi
  done
done

exit $status
