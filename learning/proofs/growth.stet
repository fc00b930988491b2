// What's true of a pattern while it grows, which is why its links can all be made.

part of proposals

// Whether a span of a form's stem is empty, or is inside the stem of its word's group.
spec fn is_in_group_stem(span: Span, form: Form, space: SearchSpace, grouping: Grouping) -> Bool {
  candidate = space.candidates.affixes.get(form.affix) else return false
  group_stem = grouping.stems.get(form.word) else return false
  offset = candidate.affix.stem_start()
  span.start == span.end
    or group_stem.start <= span.start + offset and span.end + offset <= group_stem.end
}

spec fn Draft.is_sound(self, affixes: [Size], space: SearchSpace, grouping: Grouping) -> Bool {
  candidates = space.candidates
  @stem < candidates.stems.size
    and @shared.fits(candidates.stems[@stem].text)
    and 1 <= @forms.size <= affixes.size
    and (@forms.size == 1 or @shared.start < @shared.end)
    and (every at, form in @forms {
      candidates.is_real(form)
        and form.stem == @stem
        and form.affix == affixes[at]
        and @groups.has(grouping.group(form.word))
        and is_in_group_stem(@shared, form, space, grouping)
    })
    and every i, form in @forms {
      every j in 0..i { grouping.may_link(form.word, @forms[j].word) }
    }
}

spec fn Growth.is_sound(self, space: SearchSpace, grouping: Grouping) -> Bool {
  candidates = space.candidates.affixes
  space.is_about(grouping)
    and @affixes.size >= 1
    and (every affix in @affixes { affix < candidates.size })
    and @drafts.size <= candidates[@affixes[0]].carriers
    and every draft in @drafts { draft.is_sound(@affixes, space, grouping) }
}

spec fn Growth.is_open(self, opening: Opening, affix: Int, space: SearchSpace) -> Bool {
  opening.draft < @drafts.size
    and space.candidates.is_real(opening.form)
    and opening.form.stem == @drafts[opening.draft].stem
    and opening.form.affix == affix
}

// Whether these are forms with one affix, for different drafts.
spec fn Growth.are_open(self, openings: [Opening], affix: Int, space: SearchSpace) -> Bool {
  openings.all_distinct(opening => opening.draft)
    and every opening in openings { @is_open(opening, affix, space) }
}

spec fn Growth.can_try(self, partner: Partner, space: SearchSpace) -> Bool {
  partner.affix < space.candidates.affixes.size
    and @are_open(partner.openings, partner.affix, space)
}

// Whether a draft would still be sound with this extension.
spec fn Growth.can_take(
  self,
  extension: Extension,
  affix: Int,
  space: SearchSpace,
  grouping: Grouping,
) -> Bool {
  form = extension.opening.form
  draft = @drafts.get(extension.opening.draft) else return false
  stem = space.candidates.stems.get(draft.stem) else return false
  @is_open(extension.opening, affix, space)
    and draft.forms.size == @affixes.size
    and extension.shared.fits(stem.text)
    and draft.shared.start <= extension.shared.start < extension.shared.end <= draft.shared.end
    and is_in_group_stem(extension.shared, form, space, grouping)
    and every other in draft.forms { grouping.may_link(form.word, other.word) }
}
