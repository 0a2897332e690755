// What clients are told about a document and its routes.
import json { Json }
import ./document { Cause, Corrector, Document, MaxIntermediates, Revision }
import ./languages { Language }
import ./state { DocumentId, Reference, Submission }
import ./terms { is_due }

pub type Progress =
  | blocked  // Its source isn't confirmed yet.
  | ready    // A translator can take it.
  | held     // A translator has it.
  | overdue  // They still have it, but another translator can take it over.
  | finished

// One translation along a route. It has a translator once somebody has taken it.
pub data Leg { from: Language, to: Language, translator: Text?, corrected_by: Corrector? }

// The route is only a plan until the version is held.
pub data VersionReport {
  language: Language,
  state: Progress,
  revision: Revision?,
  taken_at: Moment?,
  due_at: Moment?,
  route: List<Leg>,
}

pub data Exclusion { language: Language, translator: Text, why: Cause }

pub data Status {
  document: DocumentId,
  reference: Reference,
  max_intermediates: MaxIntermediates,
  finished: Bool,
  unrouted: List<Language>,
  versions: List<VersionReport>,
  excluded: List<Exclusion> = [],
}

pub Status is Json { omits_defaults = true }

// Lists the original first, and each source before what's made from it.
pub fn status(id: DocumentId, submission: Submission, now: Moment) -> Status {
  claim every report in result.versions { is_true_report(report, submission.document, now) }

  // No version is left out, and the document is called finished exactly when its targets are.
  claim every language, _ in submission.document.versions {
    result.versions.any(report => report.language == language)
  }

  claim result.finished == has_every_target(submission.document)
  claim result.max_intermediates == submission.document.max_intermediates

  document = submission.document
  var versions = document.versions.map((language, _) => describe(document, language, now))
  versions.sort_by(version => (version.route.size, version.language[..]))
  Status {
    document: id,
    reference: submission.reference,
    max_intermediates: document.max_intermediates,
    finished: document.is_finished(),
    unrouted: document.targets.filter(target => not document.versions.has(target)),
    versions,
    excluded: excluded(document),
  }
}

fn excluded(document: Document) -> List<Exclusion> {
  var entries = document.exclusions.map(((language, translator), why) => {
    Exclusion { language, translator, why }
  })

  entries.sort_by(entry => (entry.language[..], entry.translator[..]))
  entries
}

pub spec fn has_every_target(document: Document) -> Bool {
  every target in document.targets { document.versions.get(target)?.stage is some(:confirmed(_)) }
}

fn describe(document: Document, language: Language, now: Moment) -> VersionReport {
  claim result.language == language and is_true_report(result, document, now)

  version = document.versions[language]
  state: Progress = match version.stage {
    :waiting => if document.is_ready(language) { :ready } else { :blocked }
    :held(_) => if document.is_overdue(language, now) { :overdue } else { :held }
    :confirmed(_) => :finished
  }

  VersionReport {
    language,
    state,
    revision: version.revision(),
    taken_at: document.held_job(language)?.taken_at,
    due_at: document.due_at(language),
    route: route(document, language),
  }
}

// Only a confirmed version is called finished, and only one that's due is called overdue. Its route
// is the one on record.
spec fn is_true_report(report: VersionReport, document: Document, now: Moment) -> Bool {
  report.revision == document.revision_of(report.language)
    and (report.state is :finished) == (report.revision is not none)
    and (report.state is :overdue) == is_due(document, report.language, now)
    and is_route_to(report.route, document, report.language)
}

pub fn route(document: Document, language: Language) -> List<Leg> {
  claim is_route_to(result, document, language)

  var legs = List<Leg>(), to = copy language
  loop {
    invariant leads(legs, to, language)
    invariant every leg in legs { is_real(document, leg) }
    invariant if document.versions.get(to) is some(reached) {
      legs.size + reached.ancestors.size <= document.max_intermediates + 1
    }

    version = document.versions[to]
    from = version.source() else return legs
    translator = version.job()?.translator
    legs.insert(0, Leg { from, to, translator, corrected_by: version.corrected_by() })
    to = from
  }
}

// The legs lead from the original to this language, through no more than the limit.
pub spec fn is_route_to(legs: [Leg], document: Document, language: Language) -> Bool {
  leads(legs, document.original, language)
    and legs.size <= document.max_intermediates + 1
    and every leg in legs { is_real(document, leg) }
}

spec fn leads(legs: [Leg], start: Language, end: Language) -> Bool {
  if legs.size == 0 { return start == end }
  legs[0].from == start
    and legs[legs.size - 1].to == end
    and every i in 1..legs.size { legs[i - 1].to == legs[i].from }
}

// The leg names the real source and translator of the version that it leads to.
spec fn is_real(document: Document, leg: Leg) -> Bool {
  document.versions.get(leg.to) is some(version)
    and version.source() == some(leg.from)
    and leg.translator == version.job()?.translator
    and leg.corrected_by == version.corrected_by()
}
