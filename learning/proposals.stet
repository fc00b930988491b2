// Grows one affix into the pattern that would shorten the description most.
//
// A pattern is described by its affixes, and by which of the words that have its rarest affix also
// take the others. In return, the groups that it unites spell their stem only once.

must only panic explicitly

part proofs/growth

import ./bits { Spelling, choice_bits, spare_bits }
import ./candidates { Candidates, Form }
import ./cuts { Span }
import ./grouping { Anchor, Grouping }
import ./kinship { Kinship }
import ./options { Options }
import ./plan { Plan }

// A seed is tried with this many of each stem's commonest affixes. Any affix can still be a seed
// and get into a family. Without this, a list of codes that has thousands of endings on one stem
// would take minutes.
const partners_per_stem = 256

// What patterns can be made of, and what they cost. The search reads this and never changes it.
pub data SearchSpace { candidates: Candidates, spelling: Spelling, options: Options }

// The groups that one stem would unite, and what each reuse of their stem saves.
pub data Link { anchors: List<Anchor>, bits: F64 }

// There's a link for each stem that takes the pattern. No group is in two of them, and even all of
// them together bring no words into a family that have to stay apart.
pub data Proposal {
  affixes: List<Size>,
  links: Map<Text, Link>,
  plan: ProofOnly<Plan>,
  worth: Worth,
}

// `priority` decides which pattern is taken first.
pub data Worth { saved_bits: F64, priority: F64 }

// A stem of a pattern that's still growing. `shared` is the part of its text that would be the stem
// of the united group, and `bits` is what each reuse of that part saves.
data Draft { stem: Size, forms: List<Form>, groups: Set<Size>, shared: Span, bits: F64 }

// A form that could be added to a draft.
data Opening { draft: Size, form: Form }

// An affix to try with the seed, and the priority of the two as a pair.
data Partner { affix: Size, openings: List<Opening>, starts_alike: Bool, priority: F64 }

// What a draft would become with one more form.
data Extension { opening: Opening, shared: Span, bits: F64 }

// A pattern as it grows. The first affix is the seed. A draft with fewer forms than there are
// affixes has dropped out.
data Growth { affixes: List<Size>, drafts: List<Draft>, priority: F64 = 0.0 }

// What came of growing a pattern, and whether any stem had to give way to the others.
data Attempt { proposal: Proposal?, gave_way: Bool = false }

pub spec fn SearchSpace.is_about(self, grouping: Grouping) -> Bool {
  identical(@candidates.words, grouping.words)
}

// Whether a link has, for each of the affixes, the word that it makes of the stem.
pub spec fn Link.spells(
  self,
  stem: [u8],
  affixes: [Size],
  space: SearchSpace,
  grouping: Grouping,
) -> Bool {
  candidates = space.candidates.affixes
  @anchors.size == affixes.size and every at, affix in affixes {
    affix < candidates.size
      and candidates[affix].affix.side == candidates[affixes[0]].affix.side
      and candidates[affix].affix.makes(stem, grouping.word_at(@anchors[at].word))
  }
}

pub spec fn Link.is_apart_from(self, other: Link, grouping: Grouping) -> Bool {
  every a in @anchors {
    every b in other.anchors { grouping.group(a.word) != grouping.group(b.word) }
  }
}

pub spec fn can_all_be_made(links: Map<Text, Link>, grouping: Grouping) -> Bool {
  (every _, link in links { link.anchors.size >= 2 and grouping.can_unite(link.anchors) })
    and every stem, link in links {
      every other_stem, other in links { stem == other_stem or link.is_apart_from(other, grouping) }
    }
}

// Whether each link is harmless alone, and is part of the plan if there are joins.
pub spec fn are_planned(links: Map<Text, Link>, plan: Plan, grouping: Grouping) -> Bool {
  plan.is_about(grouping.kinship) and every _, link in links {
    grouping.may_unite(link.anchors) and (not grouping.has_joins or link.is_in(plan, grouping))
  }
}

pub spec fn Link.is_in(self, plan: Plan, grouping: Grouping) -> Bool {
  every anchor in @anchors {
    plan.fate(anchor.word, grouping.kinship) == plan.fate(@anchors[0].word, grouping.kinship)
  }
}

spec fn are_sound(
  links: Map<Text, Link>,
  affixes: [Size],
  space: SearchSpace,
  grouping: Grouping,
) -> Bool {
  can_all_be_made(links, grouping)
    and every stem, link in links { link.spells(stem, affixes, space, grouping) }
}

pub spec fn Proposal.is_sound(self, space: SearchSpace, grouping: Grouping) -> Bool {
  @affixes.size >= 2
    and (every affix in @affixes { affix < space.candidates.affixes.size })
    and @links.size >= space.options.min_stems
    and @worth.saved_bits > 0.0
    and are_sound(@links, @affixes, space, grouping)
    and are_planned(@links, @plan, grouping)
}

// Returns the best pattern that can be found whose rarest affix is `seed`, if any is worth having.
pub fn propose(seed: Size, space: SearchSpace, grouping: Grouping) -> Proposal? {
  proved require seed < space.candidates.affixes.size and space.is_about(grouping)

  claim if result is some(proposal) { proposal.is_sound(space, grouping) }

  attempt = grow(seed, space, grouping, is_careful: false)
  if attempt.proposal is not none or not attempt.gave_way { return attempt.proposal }

  // The pattern counted on stems that it couldn't all keep. One with fewer affixes may still pay.
  grow(seed, space, grouping, is_careful: true).proposal
}

// Adds each partner that makes a pattern better. To be careful is to try out all of the links each
// time, which is slow, and not just at the end.
fn grow(seed: Size, space: SearchSpace, grouping: Grouping, is_careful: Bool) -> Attempt {
  proved require seed < space.candidates.affixes.size and space.is_about(grouping)

  claim if result.proposal is some(proposal) { proposal.is_sound(space, grouping) }

  drafts = space.candidates.affixes[seed].forms.map(form => first_draft(form, space, grouping))
  var growth = Growth { affixes: [seed], drafts }
  partners = growth.partners(space, grouping)
  for partner in partners {
    // Every draft can still be linked, whichever partners are added.
    invariant growth.is_sound(space, grouping) and growth.affixes[0] == seed
    invariant every each in partners { growth.can_try(each, space) }

    // Affixes that all start alike belong to a longer stem: "create" with -d and -s, and not
    // "creat" with -ed and -es.
    if growth.affixes.size == 1 and partner.starts_alike { continue }

    extensions = growth.extensions(partner.openings, space, grouping)
    worth = space.worth(copy growth.affixes + [partner.affix], extensions.map(each => each.bits))
      else continue

    if worth.priority > growth.priority {
      if is_careful {
        var larger = copy growth
        larger.add(partner.affix, extensions, proof_only(space), grouping)
        if larger.finish(space, grouping).proposal is none { continue }
      }

      growth.add(partner.affix, extensions, proof_only(space), grouping)
      growth.priority = worth.priority
    }
  }

  growth.finish(space, grouping)
}

// Returns what a pattern is worth, given what each of its stems saves for one reuse.
fn SearchSpace.worth(self, affixes: [Size], stem_bits: [F64]) -> Worth? {
  proved require affixes.size >= 1 and every affix in affixes { affix < @candidates.affixes.size }
  proved require stem_bits.size <= @candidates.affixes[affixes[0]].carriers

  claim if result is some(worth) {
    stem_bits.size >= @options.min_stems and worth.saved_bits > 0.0
  }

  if stem_bits.size < @options.min_stems { return none }

  reuses = F64(affixes.size - 1)
  listing_bits = choice_bits(stem_bits.size, @candidates.affixes[affixes[0]].carriers)
  affix_bits = affixes.sum(affix => @spelling.bits(@candidates.affixes[affix].affix.text))
  saved_bits = reuses * stem_bits.sum() - listing_bits - affix_bits
  cautious_bits = saved_bits - F64(@options.caution - 1) * listing_bits
  if not (saved_bits > 0.0 and cautious_bits > 0.0) { return none }

  // Larger patterns go first. Otherwise the commonest pair would take their stems, and they'd be
  // learned as many separate pairs.
  Worth { saved_bits, priority: cautious_bits * reuses }
}

fn starts_alike(first: Size, second: Size, space: SearchSpace) -> Bool {
  proved require max(first, second) < space.candidates.affixes.size

  affixes = space.candidates.affixes
  affixes[first].affix.inner_letter() == affixes[second].affix.inner_letter()
}

fn first_draft(form: Form, space: SearchSpace, grouping: Grouping) -> Draft {
  proved require space.candidates.is_real(form) and space.is_about(grouping)

  claim result.is_sound([form.affix], space, grouping)

  text = space.candidates.stems[form.stem].text
  shared = overlap(Span { start: 0, end: text.size }, form, space, grouping)
  Draft {
    stem: form.stem,
    forms: [form],
    groups: Set.of([grouping.partition.group_of[form.word]]),
    shared,
    bits: space.spelling.stem_bits(text[shared.start..shared.end]),
  }
}

// Returns the part of a span of the form's stem that all of its word's group has. It may be empty.
fn overlap(span: Span, form: Form, space: SearchSpace, grouping: Grouping) -> Span {
  proved require space.candidates.is_real(form) and space.is_about(grouping)
  proved require span.fits(space.candidates.stems[form.stem].text)

  claim result.fits(space.candidates.stems[form.stem].text)
  claim result.start == result.end or span.start <= result.start and result.end <= span.end
  claim is_in_group_stem(result, form, space, grouping)

  offset = space.candidates.affixes[form.affix].affix.stem_start()
  group_stem = grouping.stems[form.word]
  start = max(span.start, group_stem.start - offset)
  end = min(span.end, group_stem.end - offset)
  if start < end { Span { start, end } } else { Span { start: 0, end: 0 } }
}

// Returns the commoner affixes that make a worthwhile pair with the seed, in the order to try them.
fn Growth.partners(self, space: SearchSpace, grouping: Grouping) -> List<Partner> {
  proved require @is_sound(space, grouping)

  claim every partner in result { @can_try(partner, space) }

  seed = @affixes[0]
  var partners = List<Partner>()
  for (partner, list) in take @openings(space, proof_only(grouping)).into_list() {
    if list.size < space.options.min_stems { continue }
    stem_bits = @extensions(list, space, grouping).map(extension => extension.bits)
    worth = space.worth([seed, partner], stem_bits) else continue
    partners.push(Partner {
      affix: partner,
      openings: list,
      starts_alike: starts_alike(seed, partner, space),
      priority: worth.priority,
    })
  }

  partners.sort_by(partner => (partner.starts_alike, -partner.priority))
  partners
}

// Returns the forms of the drafts' stems, for each affix that's commoner than the seed.
fn Growth.openings(
  self,
  space: SearchSpace,
  grouping: ProofOnly<Grouping>,
) -> Map<Size, List<Opening>> {
  proved require @is_sound(space, grouping)

  claim every affix, list in result {
    affix < space.candidates.affixes.size and @are_open(list, affix, space)
  }

  seed = @affixes[0]
  var openings = Map<Size, List<Opening>>()
  for at, draft in @drafts {
    invariant every affix, list in openings {
      affix < space.candidates.affixes.size
        and @are_open(list, affix, space)
        and every opening in list { opening.draft < at }
    }

    forms = space.candidates.stems[draft.stem].forms.last_items(partners_per_stem)
    prove forms.all_distinct(form => form.affix)
    prove every form in forms { space.candidates.is_real(form) and form.stem == draft.stem }

    for done, form in forms {
      invariant every affix, list in openings {
        affix < space.candidates.affixes.size and @are_open(list, affix, space)
      }

      invariant every affix, list in openings {
        every opening in list {
          opening.draft < at or opening.draft == at and any i in 0..done { forms[i].affix == affix }
        }
      }

      if form.affix > seed {
        openings.get_or_insert(form.affix, []).push(Opening { draft: at, form })
      }
    }
  }

  openings
}

// Returns the drafts that would stay in the pattern if it had one more affix.
fn Growth.extensions(
  self,
  openings: [Opening],
  space: SearchSpace,
  grouping: Grouping,
) -> List<Extension> {
  proved require @is_sound(space, grouping)
  proved require openings.is_empty() or @are_open(openings, openings[0].form.affix, space)

  claim result.size <= @drafts.size and result.all_distinct(each => each.opening.draft)
  claim every each in result {
    openings.size > 0 and @can_take(each, openings[0].form.affix, space, grouping)
  }

  proof pigeonhole_in_range(openings, opening => opening.draft, 0, @drafts.size)
  var extensions = List<Extension>()
  for done, opening in openings {
    invariant extensions.size <= done and extensions.all_distinct(each => each.opening.draft)
    invariant every each in extensions {
      @can_take(each, openings[0].form.affix, space, grouping)
        and any i in 0..done { openings[i] == each.opening }
    }

    if @extension(opening, space, grouping) is some(extension) { extensions.push(extension) }
  }

  sharing = extensions.size
  carriers = space.candidates.affixes[@affixes[0]].carriers
  extensions.retain(each => spare_bits(each.bits, sharing, carriers, space.options.caution) > 0.0)
  extensions
}

fn Growth.extension(self, opening: Opening, space: SearchSpace, grouping: Grouping) -> Extension? {
  proved require @is_sound(space, grouping) and @is_open(opening, opening.form.affix, space)

  claim if result is some(extension) {
    extension.opening == opening and @can_take(extension, opening.form.affix, space, grouping)
  }

  draft = @drafts[opening.draft]
  group = grouping.partition.group_of[opening.form.word]
  if draft.forms.size < @affixes.size { return none }
  if draft.groups.has(group) or draft.avoids(opening.form.word, grouping.kinship) { return none }

  shared = overlap(draft.shared, opening.form, space, grouping)
  text = space.candidates.stems[draft.stem].text[shared.start..shared.end]
  if text.char_count() < space.options.min_stem_size { return none }

  bits = if shared == draft.shared { draft.bits } else { space.spelling.stem_bits(text) }
  Extension { opening, shared, bits }
}

// Whether a word's family has to stay apart from that of one of the draft's forms.
fn Draft.avoids(self, word: Size, kinship: Kinship) -> Bool {
  proved require word < kinship.word_count()
    and every form in @forms { form.word < kinship.word_count() }

  claim result == any form in @forms {
    not kinship.may_merge(kinship.family(word), kinship.family(form.word))
  }

  family = kinship.family_of(word)
  kinship.avoids_any(family)
    and not @forms.all(form => kinship.can_merge(family, kinship.family_of(form.word)))
}

fn Growth.add(
  edit self,
  affix: Size,
  extensions: [Extension],
  space: ProofOnly<SearchSpace>,
  grouping: Grouping,
) {
  proved require @is_sound(space, grouping) and affix < space.candidates.affixes.size
  proved require extensions.all_distinct(each => each.opening.draft)
  proved require every each in extensions { @can_take(each, affix, space, grouping) }

  claim @is_sound(space, grouping) and @affixes == old @affixes + [affix]
  claim @drafts.size == old @drafts.size
    and every at, draft in @drafts { draft.stem == (old @drafts)[at].stem }

  @affixes.push(affix)
  for done, extension in extensions {
    invariant every i in done..extensions.size {
      identical(@drafts[extensions[i].opening.draft], (old @drafts)[extensions[i].opening.draft])
    }

    edit draft = @drafts[extension.opening.draft]
    draft.forms.push(extension.opening.form)
    draft.groups.add(grouping.partition.group_of[extension.opening.form.word])
    draft.shared = extension.shared
    draft.bits = extension.bits
  }
}

fn Growth.finish(self, space: SearchSpace, grouping: Grouping) -> Attempt {
  proved require @is_sound(space, grouping)

  claim if result.proposal is some(proposal) { proposal.is_sound(space, grouping) }

  if @affixes.size < 2 { return Attempt { proposal: none } }

  // Each draft was checked alone, so two that have a group in common can't both be kept. Together
  // they might unite words that have to stay apart, or that have no stem in common.
  var taken = Set<Size>(), links = Map<Text, Link>(), plan = Plan(), gave_way = false
  for at, draft in @drafts {
    invariant links.size <= at and are_sound(links, @affixes, space, grouping)
    invariant are_planned(links, plan, grouping)
    invariant every _, link in links {
      every anchor in link.anchors { taken.has(grouping.group(anchor.word)) }
    }

    if draft.forms.size < @affixes.size or draft.groups.any(group => taken.has(group)) { continue }

    // Only a join can put two drafts in one family without a group in common.
    if grouping.has_joins
        and not plan.try_unite(draft.forms.map(form => form.word), grouping.kinship) {
      gave_way = true
      continue
    }

    taken.add_all(draft.groups)
    links[space.candidates.stems[draft.stem].text] =
      draft.link(proof_only(@affixes), space, proof_only(grouping))
  }

  worth = space.worth(@affixes, links.map((_, link) => link.bits))
    else return Attempt { proposal: none, gave_way }
  Attempt {
    proposal: Proposal { affixes: @affixes, links, plan: proof_only(plan), worth },
    gave_way,
  }
}

fn Draft.link(
  self,
  affixes: ProofOnly<List<Size>>,
  space: SearchSpace,
  grouping: ProofOnly<Grouping>,
) -> Link {
  proved require space.is_about(grouping) and @is_sound(affixes, space, grouping)
  proved require @forms.size == affixes.size >= 2

  claim result.spells(space.candidates.stems[@stem].text, affixes, space, grouping)
  claim grouping.can_unite(result.anchors) and grouping.may_unite(result.anchors)
  claim every at, anchor in result.anchors { anchor.word == @forms[at].word }
  claim every anchor in result.anchors { @groups.has(grouping.group(anchor.word)) }

  anchors = @forms.map(form => {
    offset = space.candidates.affixes[form.affix].affix.stem_start()
    Anchor {
      word: form.word,
      stem: Span { start: @shared.start + offset, end: @shared.end + offset },
    }
  })

  Link { anchors, bits: @bits }
}
