// Chooses routes. Each target goes through as few languages as it can, since every relay loses
// something of the text. Among such routes, the planner shares intermediate versions.
//
// Nothing here is trusted: `Document.set_plan` checks the steps.
import ./document { Document }
import ./languages { Language, Pair }

// The pairs that somebody handles, each with its total daily capacity.
pub type Network { capacities: Map<Language, Map<Language, Int>> = Map() }

pub fn Network.new(capacities: [(Pair, Int)]) -> Network {
  var network = Network {}
  for (pair, capacity) in capacities {
    network.capacities.get_or_insert(pair.from, Map())[pair.to] = capacity
  }

  network
}

// Takes one translator's share out of a pair's capacity.
pub fn Network.subtract(edit self, pair: Pair, share: Int) {
  if share == 0 { return }  // Someone who is pausing has none, and the pair may be missing.
  edit outgoing = @capacities[pair.from]
  outgoing[pair.to] -= share
  if outgoing[pair.to] == 0 { outgoing.swap_remove(pair.to) }
}

// This is 0 if nobody handles the pair.
fn Network.capacity(self, from: Language, to: Language) -> Int {
  (@capacities.get(from) else return 0).get(to) else 0
}

pub fn Network.links(self, from: Language, to: Language) -> Bool { @capacity(from, to) > 0 }

// Returns a capacity for each of these languages that `from` can be translated into.
fn Network.capacities_among(self, from: Language, languages: [Language]) -> List<Int> {
  outgoing = @capacities.get(from) else return []
  languages.filter_map(to => outgoing.get(to))
}

// A language that the document can reach.
data Stop {
  language: Language,
  is_started: Bool,  // Its version is held or confirmed, so its route is settled.
  extra_work: Int,   // The fewest translations that reaching it would add to the plan.
}

// Returns the steps for all that nobody has started, with each source before what's made from it.
// A target that can't be reached within the limit is left out.
pub fn plan(document: Document, network: Network) -> List<Pair> {
  layers = reachable_layers(document, network)

  // Work back from the furthest targets, since their sources are then needed too.
  var wanted = Set.of(document.targets), steps = List<Pair>()
  for depth in reverse 1..layers.size {
    needed = layers[depth]
      .filter(stop => wanted.has(stop.language) and not stop.is_started)
      .map(stop => copy stop.language)
    sources = choose_sources(layers[depth - 1], needed, network)
    for to in needed {
      from = best_source(sources, to, document, network)
      wanted.add(from)
      steps.push(Pair { from, to })
    }
  }

  steps.reversed()
}

// Groups the languages by the fewest translations that lead to them. A version that's started
// stays at the depth that it has. Each layer is sorted, so that ties always go the same way.
fn reachable_layers(document: Document, network: Network) -> List<List<Stop>> {
  var layers = List.filled(document.max_intermediates + 2, List<Stop>()), seen = Set<Language>()
  for language, version in document.versions {
    if version.stage is :waiting { continue }
    seen.add(language)
    layers[version.ancestors.size].push(Stop { language, is_started: true, extra_work: 0 })
  }

  for depth in 1..layers.size {
    for language, source_work in next_languages(layers[depth - 1], seen, network) {
      seen.add(language)
      extra_work = if document.targets.has(language) { 0 } else { source_work + 1 }
      layers[depth].push(Stop { language, is_started: false, extra_work })
    }

    layers[depth].sort_by(stop => stop.language[..])
  }

  layers
}

// Returns the new languages that are one step from a layer, each with the least extra work of any
// source that it could have.
fn next_languages(layer: [Stop], seen: Set<Language>, network: Network) -> Map<Language, Int> {
  var found = Map<Language, Int>()
  for stop in layer {
    for language, _ in (network.capacities.get(stop.language) else continue) {
      if seen.has(language) { continue }
      edit least = found.get_or_insert(language, stop.extra_work)
      least = min(least, stop.extra_work)
    }
  }

  found
}

// Returns enough of a layer's languages to translate all that's needed in the next. Those that the
// document will have anyway cost nothing. Finding the fewest others is the set cover problem, so
// this is greedy: it keeps adding the one that serves the most, and then drops any that the later
// ones have made unnecessary.
fn choose_sources(layer: [Stop], needed: [Language], network: Network) -> List<Language> {
  var sources = layer.filter(stop => stop.extra_work == 0).map(stop => copy stop.language)
  free_count = sources.size
  var unserved = needed.filter(to => not sources.any(from => network.links(from, to)))
  while not unserved.is_empty() {
    best = layer.min_by(stop => {
      capacities = network.capacities_among(stop.language, unserved)
      (-capacities.size, stop.extra_work, -capacities.sum())
    }) else panic("a language is in a layer because the one before leads to it")

    unserved.retain(to => not network.links(best.language, to))
    sources.push(best.language)
  }

  for at in reverse free_count..sources.size {
    if not is_only_source(sources[at], sources, needed, network) { _ = sources.remove(at) }
  }

  sources
}

// Whether something that's needed can be made from this source, and from none of the others.
fn is_only_source(
  source: Language,
  sources: [Language],
  needed: [Language],
  network: Network,
) -> Bool {
  needed.any(to => {
    network.links(source, to)
      and sources.all(other => other == source or not network.links(other, to))
  })
}

// Prefers a source that's confirmed, since work from it can start at once, and then the pair with
// the most capacity.
fn best_source(
  sources: [Language],
  to: Language,
  document: Document,
  network: Network,
) -> Language {
  usable = sources.filter(from => network.links(from, to))
  usable.min_by(from => (document.revision_of(from) is none, -network.capacity(from, to)))
    else panic("the sources serve all that's needed")
}
