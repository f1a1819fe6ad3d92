import ./samples { surveys_of, tokyo_rules }

fn shape(route: Route?) -> List<(Int, Bool)>? {
  (try route).legs.map(leg => (Int(leg.pair), leg.factor.is_inverted))
}

test "routes use each pair the way round that it's quoted" {
  rules = tokyo_rules()
  expect shape(Route.direct(rules, "EUR")) == [(1, false)]
  expect shape(Route.direct(rules, "KRW")) == [(4, true)]
  expect shape(Route.cross(rules, "EUR")) == [(2, false), (0, false)]
  expect shape(Route.cross(rules, "THB")) == [(3, true), (0, false)]
  expect Route.direct(rules, "THB") is none and Route.cross(rules, "USD") is none
}

test "routes lead to the rules' own home, through their own third currency" {
  rules = Rules { ..tokyo_rules(), home: "USD", via: "JPY" }
  expect shape(Route.direct(rules, "EUR")) == [(2, false)]
  expect shape(Route.cross(rules, "EUR")) == [(1, false), (0, true)]
  expect Route.cross(rules, "THB") is none
}

test "a cross adds up its shared time and both legs' exclusions, until it's cleared" {
  var route = Route.cross(tokyo_rules(), "THB") else panic("the baht has a cross")
  var surveys = surveys_of([(150, 90), (1, 0), (1, 0), (36, 40), (1, 0)])
  surveys[0].left_out[2] = LeftOut { stale: 10 }
  surveys[3].left_out[0] = LeftOut { stale: 1, stray: 7 }
  route.record(surveys, 0, 100)
  route.record(surveys, 0, 100)
  expect route.evidence(tokyo_rules(), 300) == Evidence {
    pairs: ["USD/THB", "USD/JPY"],
    covered: 80us,
    coverage: 26.66,
    exclusions: [
      Exclusion { bank: "Aoba", pair: "USD/THB", stale: 2us, stray: 14us },
      Exclusion { bank: "Chidori", pair: "USD/JPY", stale: 20us, stray: 0us },
    ],
  }

  route.clear()
  expect Route.cross(tokyo_rules(), "THB") == route
}
