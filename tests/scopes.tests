import ../answers { Location }
import ../facts { BadParent, Declaration, Scope, Span, Use }
import ../scopeindex { Index }
import ./workspace { Workspace }

test "the nearest enclosing declaration wins" {
  var project = Workspace([("a", `def x#top { def x#middle { x#1 } { def x#inner x#2 } x#3 } x#4`)])
  expect project.jump("a:x#1") == "a:x#middle"
  expect project.jump("a:x#2") == "a:x#inner"
  expect project.jump("a:x#3") == "a:x#middle"
  expect project.jump("a:x#4") == "a:x#top"
  expect project.jump("a:x#inner") == "a:x#inner"
}

test "a declaration is visible in all of its scope, and nowhere else" {
  var project = Workspace([("a", `x#1 { x#2 def x#here } { x#3 }`), ("b", "x")])
  expect project.jump("a:x#2") == "a:x#here"
  expect project.jump(each("a:x#1", "a:x#3", "b:x")) == "unresolved"
}

test "two declarations in one scope are ambiguous" {
  var project = Workspace([("a", `def x#top { def x#1 def x#2 x#inside } x#outside`)])
  expect project.jump("a:x#inside") == "a:x#1 or a:x#2"
  expect project.jump("a:x#outside") == "a:x#top"
}

test "a file can be replaced and removed" {
  var project = Workspace([("a", "def x#old x")])
  project.write("a", "x def x#new")
  expect project.jump("a:x") == "a:x#new"
  expect project.index.remove_file("a")
  expect not project.index.remove_file("a")
  expect project.jump("a:x") fails :unknown_file
}

test "scopes that aren't a tree are refused, and the old file stays" {
  var project = Workspace([("a", "def x#old x")])
  expect project.index.set_file("a", [Scope { parent: 0 }]) fails BadParent { scope: 0 }
  parent: Size? = each(none, some(1), some(2))
  expect project.index.set_file("a", [Scope {}, Scope { parent }]) fails BadParent { scope: 1 }
  expect project.jump("a:x") == "a:x#old"
}

test "a file with no scopes is empty" {
  var index = Index()
  index.set_file("a", [])
  expect index.definition_at("a", 0) fails :no_name_here
}

test "a cursor picks the narrowest name that it's in, or else one that it follows" {
  wide = Span { start: 0, end: 9 }
  first = Span { start: 2, end: 4 }
  last = Span { start: 9, end: 20 }
  var index = Index()
  index.set_file("a", [
    Scope { declarations: [wide, first, last].map(span => Declaration { name: "x", span }) },
  ])

  (offset, span) = each((0, wide), (2, first), (4, wide), (9, last), (20, last))
  expect index.definition_at("a", u32(offset)) == :found(Location("a", span))
  expect index.definition_at("a", 21) fails :no_name_here
}

test "where one word both declares a name and uses one, a jump follows the use" {
  span = Span { start: 0, end: 1 }
  var index = Index()
  index.set_file("a", [
    Scope { declarations: [Declaration { name: "x", span }], uses: [Use { name: "y", span }] },
  ])

  expect index.definition_at("a", 0) == :unresolved
}
