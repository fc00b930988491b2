# wordfamilies

A Stet package that learns stems and affixes from a counted word list, so that a search can treat related forms alike. SPEC.md describes it.
