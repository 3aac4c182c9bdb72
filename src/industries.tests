import time

// Takes the pairs separated by spaces.
fn concordance(from: Str, to: Str, pairs: Str) -> Concordance {
  published = time.Date.of(2020, 1, 1) else panic("that's a date")
  Concordance.parse(Mapping { id: "m", published, from, to }, "from,to\n{pairs.replace(" ", "\n")}")
}

fn route_to_old(concordances: [Concordance]) -> Route { routes_from("new", concordances)["old"] }

fn listed(group: List<Code>?) -> Text { group.map(codes => codes.join(" ")) else "none" }

test "industries that were merged are added up" {
  route = route_to_old([concordance("old", "new", "b,A a,A c,C")])
  expect listed(route.counterpart(["A"])) == "a b"
  expect route.smallest_groups(["A"]) == [["A"]]
}

test "industries that were split only have a counterpart together" {
  route = route_to_old([concordance("old", "new", "a,A a,B c,C")])
  expect listed(route.counterpart(["A"])) == "none"
  expect route.smallest_groups(["B"]) == [["A", "B"]]
  expect listed(route.counterpart(["A", "B"])) == "a"
}

test "industries that traded activities are grouped as far as the trades go" {
  route = route_to_old([concordance("new", "old", "A,a B,a B,b C,b C,c D,d")])
  expect route.smallest_groups(["A"]) == [["A", "B", "C"]]
  expect route.smallest_groups(["C", "D", "B", "A"]) == [["A", "B", "C"], ["D"]]
  expect listed(route.counterpart(["A", "B", "C"])) == "a b c"
}

test "an industry that the mapping leaves out has no counterpart, alone or in a group" {
  route = route_to_old([concordance("old", "new", "a,A")])
  expect route.smallest_groups(["Z"]).is_empty()
  expect listed(route.counterpart(["A", "Z"])) == "none"
}

test "mappings are chained" {
  route = route_to_old([
    concordance("old", "middle", "1,a 1,b 2,b 3,c"),
    concordance("new", "middle", "A,a B,b C,c C,d"),
  ])
  expect route.smallest_groups(["A"]) == [["A", "B"]]
  expect listed(route.counterpart(["A", "B"])) == "1 2"
  expect route.smallest_groups(["C"]).is_empty()
}

test "a merger at any step of a long chain leaves only the whole group a counterpart" {
  merged = each(0..4)
  names = ["new", "c1", "c2", "c3", "old"]
  route = route_to_old(List.filled_by(4, at => {
    concordance(names[at], names[at + 1], if at == merged { "a,a b,a b,b" } else { "a,a b,b" })
  }))

  expect listed(route.counterpart([each("a", "b")])) == "none"
  expect listed(route.counterpart(["b", "a", "b"])) == "a b"
}

test "a direct mapping is preferred to a chain" {
  route = route_to_old([
    concordance("old", "new", "1,A 2,B"),
    concordance("old", "middle", "1,a 2,a"),
    concordance("middle", "new", "a,A a,B"),
  ])
  expect listed(route.counterpart(["A"])) == "1"
}

test "of two chains as short, the one that starts with the later mapping is used" {
  (left, right) = (concordance("new", "left", "A,l"), concordance("right", "new", "r,A"))
  ends: List<Concordance> = [concordance("left", "old", "l,1"), concordance("right", "old", "r,2")]
  expect listed(route_to_old(ends + [left, right]).counterpart(["A"])) == "2"
  expect listed(route_to_old(ends + [right, left]).counterpart(["A"])) == "1"
}

test "a classification is its own counterpart, and reaches no other without a mapping" {
  routes = routes_from("new", [concordance("old", "middle", "1,a")])
  expect routes.keys() == ["new"]
  expect listed(routes["new"].counterpart(["A"])) == "A"
}

test "a faulty mapping is refused" {
  expect concordance("old", "new", each("", "a,", "a", "a,b,c")) fails Invalid { .. }
}
