//! Parses a toy language, whose words are separated by whitespace.
//!
//! ```text
//! { … }            a scope
//! def x            a declaration
//! from a x         an import from the file a
//! from a x as y    one with an alias
//! from a *         a wildcard import
//! import a as m    an import of the whole file a
//! pub …            exports the declaration or import that follows
//! x                a use
//! m.x.y            a use and its members
//! ```
//!
//! Any text parses, since a file is seldom complete while someone types in it. A keyword that
//! begins no whole item is skipped, and so is a dotted word from its first part that isn't a name.

use stet_scopeindex::{
    Alias, Declaration, Import, Member, ModuleImport, QualifiedUse, Scope, Span, Use, Wildcard,
};

/// Returns each word, with its span in bytes.
pub fn words(text: &str) -> impl DoubleEndedIterator<Item = (&str, Span)> {
    let offset = |at: usize| u32::try_from(at).expect("a file is under 4 GiB");
    text.split_whitespace().map(move |word| {
        let start = word.as_ptr() as usize - text.as_ptr() as usize;
        (word, Span { start: offset(start), end: offset(start + word.len()) })
    })
}

/// Splits a word at its dots.
pub fn parts((word, span): (&str, Span)) -> impl DoubleEndedIterator<Item = (&str, Span)> {
    word.split('.').map(move |part| {
        let start = span.start + (part.as_ptr() as usize - word.as_ptr() as usize) as u32;
        (part, Span { start, end: start + part.len() as u32 })
    })
}

pub fn is_name(text: &str) -> bool {
    is_path(text) && !text.contains('.')
}

/// Whether the text is one word, and not one of the language's own.
fn is_path(text: &str) -> bool {
    !matches!(text, "" | "{" | "}" | "*" | "as" | "def" | "from" | "import" | "pub")
        && !text.contains(char::is_whitespace)
}

pub fn parse(text: &str) -> Vec<Scope> {
    let words: Vec<_> = words(text).collect();
    let mut scopes = vec![Scope::with_defaults()];
    let mut current = 0;
    let mut rest = &words[..];
    loop {
        rest = match rest {
            [] => return scopes,
            [("{", _), after @ ..] => {
                scopes.push(Scope { parent: Some(current), ..Scope::with_defaults() });
                current = scopes.len() - 1;
                after
            }
            [("}", _), after @ ..] => {
                current = scopes[current].parent.unwrap_or(0);
                after
            }
            [("pub", _), item @ ..] => parse_item(item, true, &mut scopes[current]).unwrap_or(item),
            [_, after @ ..] => parse_item(rest, false, &mut scopes[current]).unwrap_or(after),
        };
    }
}

type Words<'a> = &'a [(&'a str, Span)];

/// Adds any item that the words begin with to the scope, and returns the words after it.
fn parse_item<'a>(words: Words<'a>, is_exported: bool, scope: &mut Scope) -> Option<Words<'a>> {
    match *words {
        [("def", _), (name, span), ref after @ ..] if is_name(name) => {
            scope.declarations.push(Declaration { name: name.into(), span, is_exported });
            Some(after)
        }
        [("from", _), (path, _), ("*", span), ref after @ ..] if is_path(path) => {
            scope.wildcards.push(Wildcard { path: path.into(), span, is_exported });
            Some(after)
        }
        [("from", _), (path, _), (name, span), ref after @ ..]
            if is_path(path) && is_name(name) =>
        {
            let (alias, after) = match *after {
                [("as", _), (name, span), ref after @ ..] if is_name(name) => {
                    (Some(Alias { name: name.into(), span }), after)
                }
                _ => (None, after),
            };
            scope.imports.push(Import {
                path: path.into(),
                name: name.into(),
                span,
                alias,
                is_exported,
            });
            Some(after)
        }
        [("import", _), (path, _), ("as", _), (name, span), ref after @ ..]
            if is_path(path) && is_name(name) =>
        {
            let (path, name) = (path.into(), name.into());
            scope.module_imports.push(ModuleImport { path, name, span, is_exported });
            Some(after)
        }
        [word, ref after @ ..] => {
            let mut names = parts(word).take_while(|(name, _)| is_name(name));
            let (name, span) = names.next()?;
            let members: Vec<_> =
                names.map(|(name, span)| Member { name: name.into(), span }).collect();
            if members.is_empty() {
                scope.uses.push(Use { name: name.into(), span });
            } else {
                scope.qualified_uses.push(QualifiedUse { name: name.into(), span, members });
            }
            Some(after)
        }
        [] => None,
    }
}
