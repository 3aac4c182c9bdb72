// Industries, and how a group of them is found in another classification.
import csv
import unicode
import ./catalog { Invalid, Mapping, Name }

// With no spaces in a code, the name of a group can't be mistaken for one. A character that can't
// be seen would make a second industry that looks like the first, and take a revision away from it.
pub type Code = Text where is_code(it), "must be a code with no spaces or invisible characters"

fn is_code(text: Str) -> Bool {
  not text.is_empty() and text.chars.all(char => is_visible(char))
}

fn is_visible(char: Char) -> Bool {
  char != ' ' and unicode.is_printable(char) and not unicode.is_default_ignorable(char)
}

// Says that some or all of the industry `from` is in the industry `to`.
pub data Pair is csv.Csv { from: Code, to: Code }

// The contents of a mapping between the classifications `from` and `to`.
pub data Concordance { from: Name, to: Name, pairs: List<Pair> }

pub fn Concordance.parse(mapping: Mapping, pairs_csv: Str) -> Concordance {
  claim if succeeds { result.from == mapping.from and result.to == mapping.to }
  claim if succeeds and csv.decode<Pair>(pairs_csv, ',') returns listed { result.pairs == listed }
  claim succeeds == (csv.decode<Pair>(pairs_csv, ',') returns listed and listed.size > 0)

  pairs = csv.decode<Pair>(pairs_csv, ',') catch e { fail Invalid { reason: "{e}" } }
  if pairs.is_empty() { fail Invalid { reason: "the mapping has no industries" } }
  Concordance { from: mapping.from, to: mapping.to, pairs }
}

fn Concordance.reversed(self) -> Concordance {
  claim is_reverse(result, self)

  Concordance {
    from: @to,
    to: @from,
    pairs: @pairs.map(pair => Pair { from: pair.to, to: pair.from }),
  }
}

// Returns the industries that share any activity with the group.
fn Concordance.image(self, group: Set<Code>) -> Set<Code> {
  claim every code: Code {
    result.has(code) == any pair in @pairs { group.has(pair.from) and pair.to == code }
  }

  var found = Set<Code>()
  for pair in @pairs {
    if group.has(pair.from) { found.add(pair.to) }
  }

  found
}

fn Concordance.preimage(self, group: Set<Code>) -> Set<Code> {
  claim every code: Code {
    result.has(code) == any pair in @pairs { group.has(pair.to) and pair.from == code }
  }

  var found = Set<Code>()
  for pair in @pairs {
    if group.has(pair.to) { found.add(pair.from) }
  }

  found
}

// Returns the industries that cover exactly the activities of the group, if any do. A mapping has
// no weights, so an industry is never split.
fn Concordance.counterpart(self, group: Set<Code>) -> Set<Code>? {
  // No activity enters or leaves, and the mapping accounts for every industry on both sides.
  claim if result is some(found) {
    every pair in @pairs { group.has(pair.from) == found.has(pair.to) }
  }

  claim if result is some(found) {
    (every code in group {
      any pair in @pairs { pair.from == code }
    })
      and every code in found {
        any pair in @pairs { pair.to == code }
      }
  }

  claim (result is not none) == is_isolated(self, group)
  claim if result is some(found) {
    every code: Code {
      found.has(code) == any pair in @pairs { group.has(pair.from) and pair.to == code }
    }
  }

  found = @image(group)
  if @preimage(found) == group { found } else { none }
}

// The mappings that lead from one classification to another, each turned to face that way.
pub type Route { pub readonly steps: List<Concordance> }

// Returns the shortest route from `start` to each classification that it can reach. Of two as
// short, it takes the one with the earlier step that comes later in `concordances`.
pub fn routes_from(start: Name, concordances: [Concordance]) -> Map<Name, Route> {
  claim every end, route in result { leads(route.steps, start, end, concordances) }

  // No mapping leads out of what was reached, or gives a shorter way to any of it.
  claim result.get(start) is some(route) and route.steps.is_empty()
  claim every mapping in concordances {
    is_followed(result, mapping.from, mapping.to) and is_followed(result, mapping.to, mapping.from)
  }

  steps = both_ways(concordances)
  var routes = Map<Name, Route>(), waiting = Deque<Name>()
  routes[start] = Route { steps: [] }
  waiting.push_back(start)
  while waiting.pop_front() is some(reached) {
    invariant every end, route in routes { leads(route.steps, start, end, concordances) }
    invariant routes.get(start) is some(route) and route.steps.is_empty()
    invariant is_nearest_first(waiting.items(), routes)
    invariant every name in waiting.items() {
      every end: Name { length(routes, end) <= length(routes, name) + 1 }
    }

    invariant every step in steps {
      waiting.items().has(step.from) or is_followed(routes, step.from, step.to)
    }

    spec depth = length(routes, reached)
    for at, step in steps {
      invariant every end, route in routes { leads(route.steps, start, end, concordances) }
      invariant routes.get(start) is some(route) and route.steps.is_empty()
      invariant routes.has(reached) and length(routes, reached) == depth
      invariant every end: Name { length(routes, end) <= depth + 1 }
      invariant is_nearest_first(waiting.items(), routes)
      invariant every name in waiting.items() { depth <= length(routes, name) }
      invariant every index, other in steps {
        waiting.items().has(other.from)
          or (other.from == reached and index >= at)
          or is_followed(routes, other.from, other.to)
      }

      if step.from != reached or routes.has(step.to) { continue }
      proof leads_on(routes[reached].steps, step, start, concordances)
      routes[step.to] = Route { steps: routes[reached].steps + [step] }
      waiting.push_back(step.to)
    }
  }

  routes
}

// Returns each mapping in both directions, with the last one first.
fn both_ways(concordances: [Concordance]) -> List<Concordance> {
  claim every step in result { is_given(step, concordances) }
  claim every mapping in concordances {
    (any step in result { step.from == mapping.from and step.to == mapping.to })
      and any step in result { step.from == mapping.to and step.to == mapping.from }
  }

  concordances.reversed().flat_map(concordance => [concordance, concordance.reversed()])
}

// Returns, in order, the industries at the route's end that cover exactly the group's activities.
pub fn Route.counterpart(self, group: [Code]) -> List<Code>? {
  claim (result is not none) == stays_whole(group, @steps)
  claim if result is some(found) { is_counterpart(found, group, @steps) }

  var found = Set.of(group)
  for at, step in @steps {
    invariant stays_whole(group, @steps[..at])
    invariant every code: Code { found.has(code) == reaches(group, @steps[..at], code) }

    found = try step.counterpart(found)
  }

  found.keys().sorted()
}

// Returns the smallest groups that have one of these industries and a counterpart, each in order.
pub fn Route.smallest_groups(self, codes: [Code]) -> List<List<Code>> {
  claim every members in result {
    stays_whole(members, @steps) and any code in codes { members.has(code) }
  }

  // Each member of a tangle leads to all of it, so it's only worked out once.
  var groups = List<List<Code>>(), seen = Set<Code>()
  for code in codes {
    if seen.has(code) { continue }
    members = @tangle(code).keys().sorted()
    seen.extend(members)
    if @counterpart(members) is not none { groups.push(members) }
  }

  groups
}

// Returns this industry and all that the route merges with it, directly or through others.
fn Route.tangle(self, industry: Code) -> Set<Code> {
  claim result.has(industry)

  var group = Set.of([industry])
  loop {
    var reached = copy group
    for step in @steps { reached = step.image(reached) }
    for step in reverse @steps { reached = step.preimage(reached) }
    if group.has_all(reached) { return group }
    group.add_all(reached)
  }
}

// ## Terms for the claims

// The steps go from `start` to `end`, each beginning where the last one ended.
pub spec fn leads(steps: [Concordance], start: Name, end: Name, mappings: [Concordance]) -> Bool {
  last = steps.last() else return start == end
  last.to == end
    and is_given(last, mappings)
    and leads(steps[..steps.size - 1], start, last.from, mappings)
}

spec fn is_given(step: Concordance, mappings: [Concordance]) -> Bool {
  opaque
  any mapping in mappings { step == mapping or is_reverse(step, mapping) }
}

spec fn is_reverse(step: Concordance, mapping: Concordance) -> Bool {
  step.from == mapping.to
    and step.to == mapping.from
    and step.pairs.size == mapping.pairs.size
    and every at, pair in mapping.pairs {
      step.pairs[at].from == pair.to and step.pairs[at].to == pair.from
    }
}

// If `from` has a route then so does `to`, and it's at most one step longer.
pub spec fn is_followed(routes: Map<Name, Route>, from: Name, to: Name) -> Bool {
  if routes.has(from) {
    routes.has(to) and length(routes, to) <= length(routes, from) + 1
  } else {
    true
  }
}

spec fn length(routes: Map<Name, Route>, end: Name) -> Int { routes.get(end)?.steps.size else 0 }

spec fn is_nearest_first(names: [Name], routes: Map<Name, Route>) -> Bool {
  every at in 0..names.size {
    routes.has(names[at])
      and every before in 0..at { length(routes, names[before]) <= length(routes, names[at]) }
  }
}

proof fn leads_on(steps: [Concordance], step: Concordance, start: Name, mappings: [Concordance]) {
  require leads(steps, start, step.from, mappings), is_given(step, mappings)
  claim leads(steps + [step], start, step.to, mappings)
}

// The mapping lists each industry of the group, and merges none of them with one outside it.
spec fn is_isolated(step: Concordance, group: Set<Code>) -> Bool {
  (every code in group {
    any pair in step.pairs { pair.from == code }
  })
    and every one in step.pairs {
      every other in step.pairs {
        if one.to == other.to { group.has(one.from) == group.has(other.from) }
      }
    }
}

// Some activity of the group may be in this industry, at the end of the steps.
pub spec fn reaches(group: [Code], steps: [Concordance], code: Code) -> Bool {
  last = steps.last() else return group.has(code)
  any pair in last.pairs {
    pair.to == code and reaches(group, steps[..steps.size - 1], pair.from)
  }
}

// The step lists each industry that the group has reached, and merges none with one that it hasn't.
spec fn keeps_whole(step: Concordance, group: [Code], earlier: [Concordance]) -> Bool {
  (every code: Code {
    if reaches(group, earlier, code) {
      any pair in step.pairs { pair.from == code }
    }
  })
    and every one in step.pairs {
      every other in step.pairs {
        if one.to == other.to {
          reaches(group, earlier, one.from) == reaches(group, earlier, other.from)
        }
      }
    }
}

pub spec fn stays_whole(group: [Code], steps: [Concordance]) -> Bool {
  every at, step in steps { keeps_whole(step, group, steps[..at]) }
}

// The group stays whole, and `found` has each industry that it reaches, just once.
pub spec fn is_counterpart(found: [Code], group: [Code], steps: [Concordance]) -> Bool {
  stays_whole(group, steps)
    and found.all_distinct(code => code)
    and every code: Code { found.has(code) == reaches(group, steps, code) }
}

// An activity has a home industry in each classification, and each step lists its move.
pub spec fn is_activity(homes: [Code], steps: [Concordance]) -> Bool {
  homes.size == steps.size + 1 and every at, step in steps {
    any pair in step.pairs { pair.from == homes[at] and pair.to == homes[at + 1] }
  }
}

// However long the chain, an activity is in the counterpart exactly if it's in the group.
pub proof fn covers_the_same_activities(
  found: [Code],
  group: [Code],
  steps: [Concordance],
  homes: [Code],
) {
  require is_counterpart(found, group, steps), is_activity(homes, steps)
  claim found.has(homes[steps.size]) == group.has(homes[0])

  follows_activity(group, steps, homes, steps.size)
}

proof fn follows_activity(group: [Code], steps: [Concordance], homes: [Code], done: Int) {
  require stays_whole(group, steps), is_activity(homes, steps), 0 <= done <= steps.size
  claim reaches(group, steps[..done], homes[done]) == group.has(homes[0])

  if done > 0 { follows_activity(group, steps, homes, done - 1) }
}
