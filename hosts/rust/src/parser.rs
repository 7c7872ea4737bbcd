//! Parses a toy language, whose words are separated by whitespace.
//!
//! ```text
//! { … }     a scope
//! def x     a declaration
//! x         a use
//! ```
//!
//! Any text parses, since a file is seldom complete while someone types in it.

use stet_scopeindex::{Declaration, Scope, Span, Use};

/// Returns each word, with its span in bytes.
pub fn words(text: &str) -> impl DoubleEndedIterator<Item = (&str, Span)> {
    let offset = |at: usize| u32::try_from(at).expect("a file is under 4 GiB");
    text.split_whitespace().map(move |word| {
        let start = word.as_ptr() as usize - text.as_ptr() as usize;
        (word, Span { start: offset(start), end: offset(start + word.len()) })
    })
}

pub fn parse(text: &str) -> Vec<Scope> {
    let words: Vec<_> = words(text).collect();
    let mut scopes = vec![Scope::with_defaults()];
    let mut current = 0;
    let mut rest = &words[..];
    loop {
        rest = match rest {
            [] => return scopes,
            [("{", _), after @ ..] => {
                scopes.push(Scope { parent: Some(current), ..Scope::with_defaults() });
                current = scopes.len() - 1;
                after
            }
            [("}", _), after @ ..] => {
                current = scopes[current].parent.unwrap_or(0);
                after
            }
            [("def", _), (name, span), after @ ..] => {
                scopes[current]
                    .declarations
                    .push(Declaration { name: name.to_string(), span: *span });
                after
            }
            [(name, span), after @ ..] => {
                scopes[current].uses.push(Use { name: name.to_string(), span: *span });
                after
            }
        };
    }
}
