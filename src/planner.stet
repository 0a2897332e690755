// Chooses routes. Each target goes through as few languages as it can, since every relay loses
// something of the text. Among such routes, the planner shares intermediate versions.
//
// Nothing here is trusted: `Document.set_plan` checks the steps.
import ./document { Document, keeps_started_work }
import ./languages { Language, Pair }

// The pairs that somebody handles, each with its total daily capacity.
pub type Network { capacities: Map<Language, Map<Language, Int>> = Map() }

pub fn Network.new(capacities: [(Pair, Int)]) -> Network {
  var network = Network {}
  for (pair, capacity) in capacities {
    network.capacities.get_or_insert(pair.from, Map())[pair.to] = capacity
  }

  network
}

// Takes one translator's share out of a pair's capacity.
pub fn Network.subtract(edit self, pair: Pair, share: Int) {
  if share == 0 { return }  // Someone who is pausing has none, and the pair may be missing.
  edit outgoing = @capacities[pair.from]
  outgoing[pair.to] -= share
  if outgoing[pair.to] == 0 { outgoing.swap_remove(pair.to) }
}

// This is 0 if nobody handles the pair.
fn Network.capacity(self, from: Language, to: Language) -> Int {
  (@capacities.get(from) else return 0).get(to) else 0
}

pub fn Network.links(self, from: Language, to: Language) -> Bool { @capacity(from, to) > 0 }

// Returns a capacity for each of these languages that `from` can be translated into.
fn Network.capacities_among(self, from: Language, languages: [Language]) -> List<Int> {
  outgoing = @capacities.get(from) else return []
  languages.filter_map(to => outgoing.get(to))
}

// A language that the document can reach.
data Stop {
  language: Language,
  is_started: Bool,  // Its version is held or confirmed, so its route is settled.
  extra_work: Int,   // The fewest translations that reaching it would add to the plan.
}

// Whether a language could be had in at most this many translations. A version that's started keeps
// the route that it has.
pub spec fn can_reach(
  document: Document,
  network: Network,
  to: Language,
  translations: Int,
) -> Bool {
  decreases translations

  if document.started(to) is some(version) { return version.ancestors.size <= translations }
  translations > 0 and any from: Language {
    network.links(from, to) and can_reach(document, network, from, translations - 1)
  }
}

pub proof fn reach_follows_started_work(
  before: Document,
  after: Document,
  network: Network,
  translations: Int,
) {
  require keeps_started_work(before, after)
  claim every to: Language {
    if can_reach(before, network, to, translations) { can_reach(after, network, to, translations) }
  }

  decreases translations

  if translations > 0 {
    reach_follows_started_work(before, after, network, translations - 1)
  }
}

// Returns the steps for all that nobody has started, with each source before what's made from it.
// A target that can't be reached within the limit is left out.
pub fn plan(document: Document, network: Network) -> List<Pair> {
  claim every target in document.targets {
    if can_reach(document, network, target, document.max_intermediates + 1) {
      document.started(target) is not none or result.any(step => step.to == target)
    }
  }

  layers = reachable_layers(document, network)
  prove every target in document.targets {
    if can_reach(document, network, target, layers.size - 1) {
      is_found(layers, target, layers.size - 1)
    }
  } by {
    search_misses_nothing(document, network, layers, target, layers.size - 1)
  }

  // Work back from the furthest targets, since their sources are then needed too.
  var wanted = Set.of(document.targets), steps = List<Pair>()
  for depth in reverse 1..layers.size {
    invariant every target in document.targets { wanted.has(target) }
    invariant every done in depth..layers.size {
      every stop in layers[done] {
        if document.targets.has(stop.language) and not stop.is_started {
          steps.any(step => step.to == stop.language)
        }
      }
    }

    needed = layers[depth]
      .filter(stop => wanted.has(stop.language) and not stop.is_started)
      .map(stop => copy stop.language)
    sources = choose_sources(layers[depth - 1], needed, network)
    for to in needed {
      from = best_source(sources, to, document, network)
      wanted.add(from)
      steps.push(Pair { from, to })
    }
  }

  steps.reversed()
}

// Groups the languages by the fewest translations that lead to them. A version that's started
// stays at the depth that it has. Each layer is sorted, so that ties always go the same way.
fn reachable_layers(document: Document, network: Network) -> List<List<Stop>> {
  claim result.size == document.max_intermediates + 2
  claim has_started_work(result, document)
  claim is_searched(result, document, network, result.size - 1)

  var layers = List.filled(document.max_intermediates + 2, List<Stop>()), seen = Set<Language>()
  for language, version in document.versions {
    invariant every other: Language {
      seen.has(other) == (document.started(other) is not none and not _rest.has(other))
    }

    if version.stage is :waiting { continue }
    seen.add(language)
    layers[version.ancestors.size].push(Stop { language, is_started: true, extra_work: 0 })
  }

  for depth in 1..layers.size {
    invariant layers.size == document.max_intermediates + 2
    invariant has_started_work(layers, document)
    invariant is_searched(layers, document, network, depth - 1)
    invariant every language: Language {
      if document.started(language) is not none {
        seen.has(language)
      } else if seen.has(language) {
        is_found(layers, language, depth - 1)
      }
    }

    spec earlier = layers
    extend_layer(edit layers[depth], layers[depth - 1], edit seen, document, network)
    prove every at in 0..layers.size {
      every language: Language {
        if is_in(earlier[at], language) { is_in(layers[at], language) }
      }
    }

    prove every language: Language {
      every within: Int {
        if is_found(earlier, language, within) { is_found(layers, language, within) }
      }
    }

    prove every language: Language {
      if seen.has(language) and document.started(language) is none {
        is_found(layers, language, depth)
      }
    }
  }

  layers
}

// Adds the new languages that are one step from the layer before.
fn extend_layer(
  edit layer: List<Stop>,
  previous: [Stop],
  edit seen: Set<Language>,
  document: Document,
  network: Network,
) {
  claim every stop in previous {
    every to: Language {
      if network.links(stop.language, to) { seen.has(to) }
    }
  }

  claim every language: Language {
    if (old seen).has(language) {
      seen.has(language)
    } else if seen.has(language) {
      is_in(layer, language)
    }
  }

  claim every stop in old layer { layer.has(stop) }
  claim every stop in layer { (old layer).has(stop) or not stop.is_started }

  for language, source_work in next_languages(previous, seen, network) {
    seen.add(language)
    extra_work = if document.targets.has(language) { 0 } else { source_work + 1 }
    layer.push(Stop { language, is_started: false, extra_work })
  }

  layer.sort_by(stop => stop.language[..])
}

spec fn is_in(layer: [Stop], language: Language) -> Bool {
  layer.any(stop => stop.language == language)
}

spec fn is_found(layers: [List<Stop>], language: Language, within: Int) -> Bool {
  any depth in 0..layers.size { depth <= within and is_in(layers[depth], language) }
}

// Each version that's started is there, and only those are marked so or are in the first layer.
spec fn has_started_work(layers: [List<Stop>], document: Document) -> Bool {
  every language: Language {
    if document.started(language) is some(version) {
      is_found(layers, language, version.ancestors.size)
    }
  }
    and every depth in 0..layers.size {
      every stop in layers[depth] {
        if stop.is_started { document.started(stop.language) is not none } else { depth > 0 }
      }
    }
}

// Every pair that leads from one of the first `count` layers has been followed.
spec fn is_searched(
  layers: [List<Stop>],
  document: Document,
  network: Network,
  count: Int,
) -> Bool {
  every depth in 0..layers.size {
    every stop in layers[depth] {
      every to: Language {
        if depth < count and network.links(stop.language, to) and document.started(to) is none {
          is_found(layers, to, depth + 1)
        }
      }
    }
  }
}

proof fn search_misses_nothing(
  document: Document,
  network: Network,
  layers: [List<Stop>],
  to: Language,
  translations: Int,
) {
  require has_started_work(layers, document)
    and is_searched(layers, document, network, translations)
  claim if can_reach(document, network, to, translations) { is_found(layers, to, translations) }
  decreases translations

  if translations > 0 {
    prove every from: Language {
      if can_reach(document, network, from, translations - 1) {
        is_found(layers, from, translations - 1)
      }
    } by {
      search_misses_nothing(document, network, layers, from, translations - 1)
    }
  }
}

// Returns the new languages that are one step from a layer, each with the least extra work of any
// source that it could have.
fn next_languages(layer: [Stop], seen: Set<Language>, network: Network) -> Map<Language, Int> {
  claim every stop in layer {
    every to: Language {
      if network.links(stop.language, to) { seen.has(to) or result.has(to) }
    }
  }

  var found = Map<Language, Int>()
  for stop in layer {
    for language, _ in (network.capacities.get(stop.language) else continue) {
      if seen.has(language) { continue }
      edit least = found.get_or_insert(language, stop.extra_work)
      least = min(least, stop.extra_work)
    }
  }

  found
}

// Returns enough of a layer's languages to translate all that's needed in the next. Those that the
// document will have anyway cost nothing. Finding the fewest others is the set cover problem, so
// this is greedy: it keeps adding the one that serves the most, and then drops any that the later
// ones have made unnecessary.
fn choose_sources(layer: [Stop], needed: [Language], network: Network) -> List<Language> {
  var sources = layer.filter(stop => stop.extra_work == 0).map(stop => copy stop.language)
  free_count = sources.size
  var unserved = needed.filter(to => not sources.any(from => network.links(from, to)))
  while not unserved.is_empty() {
    best = layer.min_by(stop => {
      capacities = network.capacities_among(stop.language, unserved)
      (-capacities.size, stop.extra_work, -capacities.sum())
    }) else panic("a language is in a layer because the one before leads to it")

    unserved.retain(to => not network.links(best.language, to))
    sources.push(best.language)
  }

  for at in reverse free_count..sources.size {
    if not is_only_source(sources[at], sources, needed, network) { _ = sources.remove(at) }
  }

  sources
}

// Whether something that's needed can be made from this source, and from none of the others.
fn is_only_source(
  source: Language,
  sources: [Language],
  needed: [Language],
  network: Network,
) -> Bool {
  needed.any(to => {
    network.links(source, to)
      and sources.all(other => other == source or not network.links(other, to))
  })
}

// Prefers a source that's confirmed, since work from it can start at once, and then the pair with
// the most capacity.
fn best_source(
  sources: [Language],
  to: Language,
  document: Document,
  network: Network,
) -> Language {
  usable = sources.filter(from => network.links(from, to))
  usable.min_by(from => (document.revision_of(from) is none, -network.capacity(from, to)))
    else panic("the sources serve all that's needed")
}
