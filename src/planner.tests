import random

// Reads pairs such as "en>fr fr>mt=20". The capacity is 1 unless it's given.
fn network_of(pairs: Str) -> Network {
  Network(pairs.words().map(word => {
    (pair, capacity) = word.cut('=')
    (from, to) = pair.cut('>')
    (Pair { from, to: to else panic("a pair has a >") }, capacity?.to_int() else 1)
  }))
}

fn steps_for(document: Document, pairs: Str) -> Text {
  plan(document, network_of(pairs)).map(step => "{step.from}>{step.to}").sorted().join(" ")
}

fn english_to(targets: Str, limit: Int) -> Document {
  Document("en", targets.words().map(word => Language(word)), limit)
}

fn planned(targets: Str, limit: Int, pairs: Str) -> Text {
  steps_for(english_to(targets, limit), pairs)
}

test "a direct translator is used, however little they can do" {
  expect planned("mt", 2, "en>fr=99 fr>mt=99 en>mt") == "en>mt"
  expect planned("fr mt", 2, "en>fr fr>mt en>mt") == "en>fr en>mt"
}

test "a route stays within the limit, or there is none" {
  expect planned("mt", 2, "en>fr fr>it it>mt") == "en>fr fr>it it>mt"
  expect planned("mt", 1, "en>fr fr>it it>mt") == ""
  expect planned("fr it", 0, "en>fr fr>it") == "en>fr"
  expect planned("mt", 9, "mt>en") == ""
}

test "targets share an intermediate version" {
  expect planned("et lv", 1, "en>de en>fi en>pl de>et=9 pl>lv=9 fi>et fi>lv") == "en>fi fi>et fi>lv"
}

test "a target serves as an intermediate before a new language is added" {
  expect planned("it mt", 1, "en>de en>it de>mt=9 it>mt") == "en>it it>mt"
  expect planned("fr mt", 2, "en>de en>fr de>es fr>it es>mt it>mt") == "en>fr fr>it it>mt"
}

test "an intermediate is left out if those that are needed anyway can do its work" {
  expect planned("et ga lv mt", 1, "en>de en>fr en>it de>et de>lv fr>et fr>ga it>lv it>mt")
    == "en>fr en>it fr>et fr>ga it>lv it>mt"
}

test "a tie goes to the greater capacity, and then to the first code" {
  expect planned("mt", 1, "en>de en>it de>mt it>mt=2") == "en>it it>mt"
  expect planned("mt", 1, "en>it en>de it>mt de>mt") == "de>mt en>de"
}

test "a new plan builds on work that has started, even if its pair has gone" {
  var document = english_to("mt", 1)
  document.set_plan(plan(document, network_of("en>it it>mt")))
  _ = document.assign(Pair { from: "en", to: "it" }, "ann", Moment.epoch())
  expect steps_for(document, "en>de de>mt=9 it>mt") == "it>mt"
}

// ## Against a search of every route

type Code = en | de | fr | it | es | mt
type Limit = Int where 0 <= it <= 4

// Whether some chain of at most this many translations leads from one language to another.
fn has_route(links: [(Code, Code)], from: Code, to: Code, translations: Int) -> Bool {
  from == to
    or (translations > 0
      and links.any(((a, b)) => a == from and has_route(links, b, to, translations - 1)))
}

test "every target that can be reached gets a shortest route, and no step is wasted" (
  seed: u64,
  limit: Limit,
) {
  var rng = random.new(seed), links = List<(Code, Code)>()
  for from in Code.all {
    for to in Code.all {
      if from != to and rng.below(10) < 3 { links.push((from, to)) }
    }
  }

  targets = Code.all.filter(code => code == :mt or (code != :en and rng.below(2) == 0))
  network = network_of(links.map(((from, to)) => "{from.name}>{to.name}").join(" "))
  var document = english_to(targets.map(code => code.name).join(" "), limit)
  steps = plan(document, network)
  document.set_plan(steps)

  for target in targets {
    shortest = [1, 2, 3, 4, 5].first_where(n => n <= limit + 1 and has_route(links, :en, target, n))
    expect document.versions.get(target.name)?.ancestors.size == shortest
  }

  for step in steps {
    expect links.any(((from, to)) => from.name == step.from and to.name == step.to)
    expect document.targets.has(step.to) or steps.any(next => next.from == step.to)
  }
}

// ## Sharing

// Links each language to about a third of those in the next tier, at capacities from 1 to 3.
fn random_relays(edit rng: random.Rng, tiers: [List<Text>]) -> Network {
  var capacities = List<(Pair, Int)>()
  for depth in 1..tiers.size {
    for from in tiers[depth - 1] {
      for to in tiers[depth] {
        if depth == 1 or rng.below(3) == 0 {
          capacities.push((Pair { from, to }, 1 + rng.below(3)))
        }
      }
    }
  }

  Network(capacities)
}

test "no intermediate is translated if the rest of the plan could do without it" (seed: u64) {
  var rng = random.new(seed), tiers: List<List<Text>> = [["en"]]
  for depth in 0..2 + rng.below(2) { tiers.push(List.filled_by(8, i => "xx-{depth}-{i}")) }
  network = random_relays(edit rng, tiers)
  targets = tiers[1..].flat_map(tier => {
    tier.filter(_ => tier == tiers[tiers.size - 1] or rng.below(8) == 0)
  })

  var document = english_to(targets.join(" "), 2)
  steps = plan(document, network)
  document.set_plan(steps)

  for step in steps.filter(step => not targets.has(step.to)) {
    depth = document.versions[step.to].ancestors.size
    others = document.versions.keys()
      .filter(other => other != step.to and document.versions[other].ancestors.size == depth)
    expect steps.any(next => {
      next.from == step.to and not others.any(other => network.links(other, next.to))
    })
  }
}
