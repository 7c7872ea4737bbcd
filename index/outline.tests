import ../tests/workspace { scopes_of, span_of }

fn outline_of(source: Str, hasher: Hasher) -> Outline {
  var outliner = Outliner(hasher), paths = Paths()
  outliner.outline(scopes_of(source), edit paths, _ => {})
}

test "an outline gives back each site's kind, scope and span" {
  hasher = each(Hasher(), Hasher.colliding())
  outline = outline_of(`x def x { y { x from a x as y } def x } from b x`, hasher)
  var sites = List<Site>()
  outline.find_sites(hasher.word("x"), edit sites)
  found = sites.map(site => (outline.kind(site), Int(outline.scope_of(site)), outline.span(site)))
  expect found == [
    (:use, 0, span_of(0)),
    (:use, 2, span_of(6)),
    (:source, 0, span_of(18)),
    (:source, 2, span_of(9)),
    (:declaration, 0, span_of(2)),
    (:declaration, 1, span_of(14)),
    (:imported, 0, span_of(18)),
  ]
}

test "a name is free if one of its uses is outside all its bindings" {
  outline = outline_of(`from a * def top { def in in out top } { def both both } both`, Hasher())
  names = List.filled_by(outline.free_name_count, at => outline.free_name(u32(at)).utf8_lossy())
  expect names == ["both", "out"]
}

test "the module imports are found among few or many declarations, at the top level and inside" {
  (others, top, inner) = (each(0, 1, 70), each(0, 1, 70), each(0, 1, 70))
  (declarations, module) = ("def x ".repeat(others), "import a as m ")
  source = "{module.repeat(top)} {declarations} \{ {module.repeat(inner)} {declarations} }"
  outline = outline_of(source, Hasher())
  sites = outline.module_imports_from(outline.first_declaration)
  expect sites.map(site => Int(outline.scope_of(site)))
    == List.filled(top, 0) + List.filled(inner, 1)

  if outline.top_module_imports() is some((first, end)) {
    expect List.filled_by(end - first, at => first + u32(at)) == sites[..top]
    expect outline.module_imports_from(end) == sites[top..]
  } else {
    expect sites.is_empty()
  }
}

test "an export is found among few or many" {
  (hasher, count) = (each(Hasher(), Hasher.colliding()), each(3, few_exports, few_exports + 1, 200))
  source = List.filled_by(count, at => "pub def x{at}").join(" ") + ` def no { pub def inner }`
  outline = outline_of(source, hasher)
  for at in 0..count { expect outline.exports(hasher.word("x{at}")) }
  expect not outline.exports(hasher.word("no")) and not outline.exports(hasher.word("inner"))
}

test "the names that start with few or many spans are each found once" {
  count = each(1, few_spans - 1, few_spans, 150)
  outline = outline_of("x y ".repeat(150) + "from a z from a *", Hasher())
  var spans = List.filled_by(count - 1, at => span_of(2 * at))
  spans += [span_of(302), Span { ..span_of(302), end: span_of(303).end }]
  var sites = List<Site>(), scratch = List<Site>()
  outline.each_site_starting(spans, edit scratch, site => sites.push(site))
  expect sites.sorted()
    == List.filled_by(count - 1, at => u32(2 * at)) + [outline.first_source, outline.first_imported]
}
