// Grows one affix into the pattern that would shorten the description most.
//
// A pattern is described by its affixes, and by which of the words that have its rarest affix also
// take the others. In return, the families that it unites spell their stem only once.

import ./bits { Spelling, choice_bits, spare_bits }
import ./candidates { Candidates, Form }
import ./cuts { Span }
import ./grouping { Anchor, Grouping }
import ./options { Options }

// A seed is tried with this many of each stem's commonest affixes. Any affix can still be a seed
// and join a family. Without this, a list of codes that has thousands of endings on one stem would
// take minutes.
const partners_per_stem = 256

// All that the search reads and never changes.
pub data Evidence { candidates: Candidates, spelling: Spelling, options: Options }

// The families that one stem would unite, and what each reuse of their stem saves.
pub data Link { anchors: List<Anchor>, bits: F64 }

// There's a link for each stem that takes the pattern. No family is in two of them, so each can be
// made whatever the others do.
pub data Proposal { affixes: List<Size>, links: Map<Text, Link>, worth: Worth }

// `priority` decides which pattern is taken first.
pub data Worth { saved_bits: F64, priority: F64 }

// A stem of a pattern that's still growing. `shared` is the part of its text that would be the stem
// of the united family, and `bits` is what each reuse of that part saves.
data Draft { stem: Size, forms: List<Form>, groups: Set<Size>, shared: Span, bits: F64 }

// A form that could be added to a draft.
data Opening { draft: Size, form: Form }

// What a draft would become with one more form.
data Extension { opening: Opening, shared: Span, bits: F64 }

// A pattern as it grows. The first affix is the seed. A draft with fewer forms than there are
// affixes has dropped out.
data Growth { affixes: List<Size>, drafts: List<Draft>, priority: F64 = 0.0 }

// Returns the best pattern that can be found whose rarest affix is `seed`, if any is worth having.
pub fn propose(seed: Size, evidence: Evidence, grouping: Grouping) -> Proposal? {
  claim if result is some(proposal) {
    proposal.links.size >= evidence.options.min_stems and proposal.worth.saved_bits > 0.0
  }

  drafts =
    evidence.candidates.affixes[seed].forms.map(form => first_draft(form, evidence, grouping))
  var growth = Growth { affixes: [seed], drafts }
  for (partner, openings) in growth.partners(evidence, grouping) {
    // Affixes that all start alike belong to a longer stem: "create" with -d and -s, and not
    // "creat" with -ed and -es.
    if growth.affixes.size == 1 and starts_alike(seed, partner, evidence) { continue }

    extensions = growth.extensions(openings, evidence, grouping)
    worth = evidence.worth(copy growth.affixes + [partner], extensions.map(each => each.bits))
      else continue

    if worth.priority > growth.priority {
      growth.add(partner, extensions, grouping)
      growth.priority = worth.priority
    }
  }

  growth.finish(evidence)
}

// Returns what a pattern is worth, given what each of its stems saves for one reuse.
fn Evidence.worth(self, affixes: [Size], stem_bits: [F64]) -> Worth? {
  if stem_bits.size < @options.min_stems { return none }

  reuses = F64(affixes.size - 1)
  listing_bits = choice_bits(stem_bits.size, @candidates.affixes[affixes[0]].carriers)
  affix_bits = affixes.sum(affix => @spelling.bits(@candidates.affixes[affix].affix.text))
  saved_bits = reuses * stem_bits.sum() - listing_bits - affix_bits
  cautious_bits = saved_bits - F64(@options.caution - 1) * listing_bits
  if not (saved_bits > 0.0 and cautious_bits > 0.0) { return none }

  // Larger patterns go first. Otherwise the commonest pair would take their stems, and they'd be
  // learned as many separate pairs.
  Worth { saved_bits, priority: cautious_bits * reuses }
}

fn starts_alike(first: Size, second: Size, evidence: Evidence) -> Bool {
  affixes = evidence.candidates.affixes
  affixes[first].affix.inner_letter() == affixes[second].affix.inner_letter()
}

fn first_draft(form: Form, evidence: Evidence, grouping: Grouping) -> Draft {
  text = evidence.candidates.stems[form.stem].text
  shared = overlap(Span { start: 0, end: text.size }, form, evidence, grouping)
  Draft {
    stem: form.stem,
    forms: [form],
    groups: Set.of([grouping.partition.group_of[form.word]]),
    shared,
    bits: evidence.spelling.stem_bits(text[shared.start..shared.end]),
  }
}

// Returns the part of a span of the form's stem that all of its word's family has. It may be empty.
fn overlap(span: Span, form: Form, evidence: Evidence, grouping: Grouping) -> Span {
  offset = evidence.candidates.affixes[form.affix].affix.stem_start()
  family_stem = grouping.stems[form.word]
  start = max(span.start, family_stem.start - offset)
  end = min(span.end, family_stem.end - offset)
  if start < end { Span { start, end } } else { Span { start: 0, end: 0 } }
}

// Returns the commoner affixes that make a worthwhile pair with the seed, in the order to try them.
fn Growth.partners(self, evidence: Evidence, grouping: Grouping) -> List<(Size, List<Opening>)> {
  seed = @affixes[0]
  var openings = Map<Size, List<Opening>>()
  for at, draft in @drafts {
    for form in evidence.candidates.stems[draft.stem].forms.last_items(partners_per_stem) {
      if form.affix > seed {
        openings.get_or_insert(form.affix, []).push(Opening { draft: at, form })
      }
    }
  }

  var priorities = Map<Size, F64>()
  for partner, list in openings {
    if list.size < evidence.options.min_stems { continue }
    stem_bits = @extensions(list, evidence, grouping).map(extension => extension.bits)
    worth = evidence.worth([seed, partner], stem_bits) else continue
    priorities[partner] = worth.priority
  }

  openings.retain((partner, _) => priorities.has(partner))
  var partners = openings.into_list()
  partners.sort_by(((partner, _)) => (starts_alike(seed, partner, evidence), -priorities[partner]))
  partners
}

// Returns the drafts that would stay in the pattern if it had one more affix.
fn Growth.extensions(
  self,
  openings: [Opening],
  evidence: Evidence,
  grouping: Grouping,
) -> List<Extension> {
  var extensions = openings.filter_map(opening => @extension(opening, evidence, grouping))
  sharing = extensions.size
  carriers = evidence.candidates.affixes[@affixes[0]].carriers
  extensions.retain(
    each => spare_bits(each.bits, sharing, carriers, evidence.options.caution) > 0.0
  )
  extensions
}

fn Growth.extension(self, opening: Opening, evidence: Evidence, grouping: Grouping) -> Extension? {
  draft = @drafts[opening.draft]
  group = grouping.partition.group_of[opening.form.word]
  if draft.forms.size < @affixes.size { return none }
  if not grouping.partition.can_merge(group, draft.groups) { return none }

  shared = overlap(draft.shared, opening.form, evidence, grouping)
  text = evidence.candidates.stems[draft.stem].text[shared.start..shared.end]
  if text.char_count() < evidence.options.min_stem_size { return none }

  bits = if shared == draft.shared { draft.bits } else { evidence.spelling.stem_bits(text) }
  Extension { opening, shared, bits }
}

fn Growth.add(edit self, affix: Size, extensions: [Extension], grouping: Grouping) {
  @affixes.push(affix)
  for extension in extensions {
    edit draft = @drafts[extension.opening.draft]
    draft.forms.push(extension.opening.form)
    draft.groups.add(grouping.partition.group_of[extension.opening.form.word])
    draft.shared = extension.shared
    draft.bits = extension.bits
  }
}

fn Growth.finish(self, evidence: Evidence) -> Proposal? {
  if @affixes.size < 2 { return none }

  // Each draft was checked alone, so two that have a family in common can't both be kept. Together
  // they might unite words that have to stay apart, or that have no stem in common.
  var taken = Set<Size>(), links = Map<Text, Link>()
  for draft in @drafts {
    if draft.forms.size < @affixes.size or draft.groups.any(group => taken.has(group)) { continue }
    taken.add_all(draft.groups)
    links[evidence.candidates.stems[draft.stem].text] = draft.link(evidence)
  }

  worth = try evidence.worth(@affixes, links.map((_, link) => link.bits))
  Proposal { affixes: @affixes, links, worth }
}

fn Draft.link(self, evidence: Evidence) -> Link {
  anchors = @forms.map(form => {
    offset = evidence.candidates.affixes[form.affix].affix.stem_start()
    Anchor {
      word: form.word,
      stem: Span { start: @shared.start + offset, end: @shared.end + offset },
    }
  })

  Link { anchors, bits: @bits }
}
