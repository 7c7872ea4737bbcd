// Says what becomes of a file's imports, given which of them are unused.
//
// One written import can be several reports, as a wildcard of a package with several files is. So
// what's deleted is a span, and only if all of its imports are unused.

import bitset { BitSet }
import ../facts { Span }
import ./imports { Imports }
import ./outline { Outline, Site }

// Whether an import would be reported. Those that share a span can only be deleted together.
pub type Fate = stays | goes_alone | goes_with(Span)

pub type Fates {
  // Each span that would be reported, and how many imports it has.
  import_counts: Map<Span, Int> = Map(),
}

// `unused` has the sites of some of the imports.
pub inline fn Fates.new(imports: Imports, unused: BitSet) -> Fates {
  var fates = Fates {}
  if unused.is_empty() { return fates }

  outline = imports.outline
  for site in unused.iter() {
    fates.import_counts.increment(outline.import_span(u32(site)))
  }

  imports.each_site(site => {
    if not unused.has(site) { fates.import_counts.swap_remove(outline.import_span(site)) }
  })

  fates
}

// The site is a binding or a wildcard.
pub fn Fates.of(self, outline: Outline, site: Site) -> Fate {
  if not outline.is_import(site) { return :stays }

  span = outline.import_span(site)
  count = @import_counts.get(span) else return :stays
  if count == 1 { :goes_alone } else { :goes_with(span) }
}

pub fn Fates.spans_to_delete(self) -> List<Span> {
  var spans = @import_counts.keys()
  spans.sort()
  spans
}
