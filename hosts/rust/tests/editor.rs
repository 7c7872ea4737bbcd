use editor::{parser::parse, Editor, Result};
use std::{sync::Mutex, thread};
use stet_scopeindex::{stet, BadParent, Index, QueryError, Scope, Span, Use};

#[test]
fn a_jump_keeps_up_with_typing() -> Result<()> {
    let mut editor = Editor::new()?;
    editor.write("main", "def größe\n{ größe")?;
    assert_eq!(editor.jump("main", "größe")?, "main:1:5");
    editor.write("main", "def größe\n{ def größe größe }")?;
    assert_eq!(editor.jump("main", "größe")?, "main:2:7");
    Ok(())
}

#[test]
fn mistakes_arrive_as_typed_errors_and_leave_the_index_usable() -> Result<()> {
    let mut index = Index::new()?;
    let orphan = index.set_file("a", &[Scope::with_defaults(), Scope::with_defaults()]);
    assert!(matches!(orphan, Err(stet::Error::Failed(BadParent { scope: 1 }))));

    let uses = vec![Use { name: "x".into(), span: Span { start: 2, end: 1 } }];
    let backward = index.set_file("a", &[Scope { uses, ..Scope::with_defaults() }]);
    assert!(matches!(backward, Err(stet::Error::Call(_))));

    assert!(matches!(
        index.definition_at("a", 0),
        Err(stet::Error::Failed(QueryError::UnknownFile))
    ));
    Ok(())
}

#[test]
fn an_import_follows_its_file_as_it_comes_and_goes() -> Result<()> {
    let mut editor = Editor::new()?;
    editor.write("main", "from shapes area as size\nsize")?;
    assert_eq!(editor.jump("main", "size")?, "unresolved");
    editor.write("shapes", "pub def area")?;
    assert_eq!(editor.jump("main", "size")?, "shapes:1:9");
    editor.remove("shapes")?;
    assert_eq!(editor.jump("main", "size")?, "unresolved");
    Ok(())
}

#[test]
fn wildcards_compete_even_in_a_circle() -> Result<()> {
    let mut editor = Editor::new()?;
    editor.write("main", "from b * from a * draw")?;
    editor.write("a", "pub from b *\npub def draw")?;
    editor.write("b", "pub from a *")?;
    assert_eq!(editor.jump("main", "draw")?, "a:2:9");
    editor.write("b", "pub from a *\npub def draw")?;
    assert_eq!(editor.jump("main", "draw")?, "a:2:9 or b:2:9");
    Ok(())
}

#[test]
fn uses_are_found_through_an_alias() -> Result<()> {
    let mut editor = Editor::new()?;
    editor.write("shapes", "pub def area")?;
    editor.write("main", "from shapes area as size\nsize { def size size }")?;
    assert_eq!(editor.uses("shapes", "area")?, ["main:1:13", "main:2:1"]);
    Ok(())
}

#[test]
fn a_wildcard_is_unused_until_its_file_has_the_name() -> Result<()> {
    let mut editor = Editor::new()?;
    editor.write("shapes", "")?;
    editor.write("main", "from shapes *\narea")?;
    assert_eq!(editor.unused_imports("main")?, ["main:1:13"]);
    editor.write("shapes", "pub def area")?;
    assert!(editor.unused_imports("main")?.is_empty());
    Ok(())
}

#[test]
fn a_rename_is_made_only_if_it_captures_nothing() -> Result<()> {
    let mut editor = Editor::new()?;
    editor.write("shapes", "pub def area area")?;
    editor.write("main", "from shapes area\n{ def size area }")?;

    assert_eq!(editor.rename("main", "area", "size")?, ["main:2:12 would mean main:2:7"]);
    assert_eq!(editor.text("shapes"), Some("pub def area area"));

    assert!(editor.rename("main", "area", "surface")?.is_empty());
    assert_eq!(editor.text("shapes"), Some("pub def surface surface"));
    assert_eq!(editor.text("main"), Some("from shapes surface\n{ def size surface }"));
    assert_eq!(editor.jump("main", "surface")?, "shapes:1:9");
    Ok(())
}

#[test]
fn a_watcher_and_a_typist_can_share_the_index() -> Result<()> {
    let mut editor = Editor::new()?;
    editor.write("main", "from shapes * area")?;
    let editor = Mutex::new(editor);
    thread::scope(|threads| {
        threads.spawn(|| {
            for _ in 0..500 {
                editor.lock().unwrap().write("shapes", "pub def area").unwrap();
                editor.lock().unwrap().remove("shapes").unwrap();
            }
        });
        threads.spawn(|| {
            for _ in 0..1000 {
                let mut editor = editor.lock().unwrap();
                let expected =
                    if editor.text("shapes").is_some() { "shapes:1:9" } else { "unresolved" };
                assert_eq!(editor.jump("main", "area").unwrap(), expected);
            }
        });
    });
    Ok(())
}

#[test]
fn a_half_typed_declaration_leaves_later_exports_alone() -> Result<()> {
    let mut editor = Editor::new()?;
    editor.write("shapes", "{ def }\npub def area")?;
    editor.write("main", "from shapes * area")?;
    assert_eq!(editor.jump("main", "area")?, "shapes:2:9");
    Ok(())
}

#[test]
fn a_rename_to_nothing_is_refused() -> Result<()> {
    let mut editor = Editor::new()?;
    editor.write("main", "def area area")?;
    assert!(editor.rename("main", "area", "").is_err());
    assert_eq!(editor.text("main"), Some("def area area"));
    Ok(())
}

#[test]
fn a_dotted_word_is_followed_and_renamed_part_by_part() -> Result<()> {
    let mut editor = Editor::new()?;
    editor.write("shapes.toy", "pub def größe")?;
    editor.write("geo", "pub import shapes.toy as shapes")?;
    editor.write("main", "import geo as geo\ngeo.shapes.größe")?;
    assert_eq!(editor.jump("main", "größe")?, "shapes.toy:1:9");
    assert_eq!(editor.uses("shapes.toy", "größe")?, ["main:2:12"]);

    for (old, new) in [("größe", "area"), ("shapes", "flat"), ("geo", "g")] {
        assert!(editor.rename("main", old, new)?.is_empty());
    }
    assert_eq!(editor.text("main"), Some("import geo as g\ng.flat.area"));
    assert_eq!(editor.text("geo"), Some("pub import shapes.toy as flat"));
    assert_eq!(editor.jump("main", "area")?, "shapes.toy:1:9");
    Ok(())
}

#[test]
fn a_half_typed_member_keeps_its_module_in_use() -> Result<()> {
    let mut editor = Editor::new()?;
    editor.write("main", "import a as m import a as k\nm. .k")?;
    assert_eq!(editor.unused_imports("main")?, ["main:1:27"]);
    Ok(())
}

const VOCABULARY: [&str; 11] =
    ["{", "}", "pub", "def", "from", "import", "as", "*", "x", "x.x", ""];

/// Every text of up to four words.
fn short_texts() -> Vec<String> {
    (0..4).fold(vec![String::new()], |texts, _| {
        texts.iter().flat_map(|text| VOCABULARY.map(|word| format!("{text} {word}"))).collect()
    })
}

#[test]
fn braces_open_and_close_scopes_whatever_is_typed_before_them() {
    for typed in short_texts().iter().filter(|text| !text.contains(['{', '}'])) {
        let scopes = parse(&format!("{{ {typed} }} {typed} {{"));
        let parents: Vec<_> = scopes.iter().map(|scope| scope.parent).collect();
        assert_eq!(parents, [None, Some(0), Some(0)], "after `{typed}`");
    }
}

/// How many items of each kind are in each scope.
fn shape(text: &str) -> Vec<[usize; 6]> {
    let count = |scope: Scope| {
        [
            scope.declarations.len(),
            scope.module_imports.len(),
            scope.imports.len(),
            scope.wildcards.len(),
            scope.uses.len(),
            scope.qualified_uses.len(),
        ]
    };
    parse(text).into_iter().map(count).collect()
}

#[test]
fn a_rename_never_changes_how_a_file_parses() -> Result<()> {
    let mut editor = Editor::new()?;
    for typed in short_texts() {
        let text = format!("def old {typed} old x");
        for new_name in VOCABULARY.into_iter().chain(["two words"]) {
            editor.write("main", &text)?;
            let outcome = editor.rename("main", "old", new_name);
            let edited = editor.text("main").ok_or("main is gone")?;
            assert_eq!(shape(edited), shape(&text), "`{text}` became `{edited}`");
            assert_eq!(edited != text, outcome.is_ok_and(|warnings| warnings.is_empty()));
        }
    }
    Ok(())
}
