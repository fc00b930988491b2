// The first pass, which judges the forms that are one affix from a stem.

part of lookalikes

pub type CloseForms {
  // The words of each pair are in sorted order.
  pub readonly lookalikes: List<(Text, Text)>,
  // This records which pairs were judged, in far less room than a list of them would take.
  branches: Map<Size, List<Branch>>,
}

// The forms of a stem whose affixes start with one letter. Two forms on the same branch have a
// longer stem, and are judged there.
data Branch { stem: Size, letter: Char? }

fn Branch.is_judged_with(self, other: Branch) -> Bool {
  @stem == other.stem and @letter != other.letter
}

pub spec fn CloseForms.is_about(self, scales: Scales) -> Bool {
  every _, branches in @branches {
    every branch in branches { branch.stem < scales.space.candidates.stems.size }
  }
}

pub fn CloseForms.new(scales: Scales) -> CloseForms {
  claim result.is_about(scales)
  claim every (first, second) in result.lookalikes { not scales.ties.are_joined(first, second) }

  var pairs = Set<Pair>(), branches = Map<Size, List<Branch>>()
  for stem in scales.space.candidates.stems {
    invariant every pair in pairs { scales.may_part(pair) }

    forms = stem.forms.filter(form => scales.presences.has(form.word))
    if forms.size < 2 { continue }

    // A pair is judged even if a word is too rare for this stem, since that lets the pair off.
    for form in forms {
      branches.get_or_insert(form.word, []).push(scales.branch_of(form))
    }

    needed_bits = scales.bits_to_outweigh(stem.text)
    common = forms.filter_map(form => {
      (try scales.close_form(form, needed_bits), scales.branch_of(form))
    })

    pairs.extend(scales.lookalikes_among(common, needed_bits))
  }

  CloseForms { lookalikes: scales.texts_of(pairs), branches }
}

// Whether this pass judged two forms, for their stem or for a longer one.
fn CloseForms.has_judged(self, first: CommonForm, second: CommonForm, scales: Scales) -> Bool {
  proved require @is_about(scales)

  others = @branches_of(second.word)
  for branch in @branches_of(first.word) {
    for other in others {
      if branch.is_judged_with(other)
          and scales.space.candidates.stems[branch.stem].text.contains(first.pieces.stem) {
        return true
      }
    }
  }

  false
}

fn CloseForms.branches_of(self, word: Size) -> [Branch] { @branches.get(word) else [] }

fn Scales.branch_of(self, form: Form) -> Branch {
  proved require @space.candidates.is_real(form)

  Branch { stem: form.stem, letter: @space.candidates.affixes[form.affix].affix.inner_letter() }
}

// Returns none unless the form is common.
fn Scales.close_form(self, form: Form, needed_bits: F64) -> CommonForm? {
  proved require @space.candidates.is_real(form)

  claim if result is some(common) { @can_weigh(common) }

  presence = try @presence(form.word, needed_bits)
  candidates = @space.candidates
  pieces = candidates.affixes[form.affix].affix.pieces_with(candidates.stems[form.stem].text)
  CommonForm { word: form.word, pieces, presence }
}

// Returns the lookalikes among one stem's common forms. Each pair is weighed only once, since a
// stem can have hundreds of forms.
fn Scales.lookalikes_among(self, forms: [(CommonForm, Branch)], needed_bits: F64) -> List<Pair> {
  proved require every (form, _) in forms { @can_weigh(form) }

  claim every pair in result { @may_part(pair) }

  // Both of these refer to a form by its position in `forms`.
  var companions = List.filled(forms.size, List<Size>()), suspects = List<(Size, Size)>()
  for at, (first, branch) in forms {
    invariant companions.size == forms.size and every (a, b) in suspects {
      a < b < forms.size and @may_part(pair_of(forms[a].0, forms[b].0))
    }

    for other in at + 1..forms.size {
      (second, other_branch) = forms[other]
      bits = weigh_meetings(first.presence, second.presence, @document_count)
      if are_companions(bits) {
        companions[at].push(other)
        companions[other].push(at)
      }

      if branch.is_judged_with(other_branch) and @are_suspects(first, second, bits, needed_bits) {
        suspects.push((at, other))
      }
    }
  }

  suspects.retain(((a, b)) => not are_cleared(companions[a], companions[b]))
  suspects.map(((a, b)) => pair_of(forms[a].0, forms[b].0))
}
