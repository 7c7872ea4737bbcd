//! A small editor server: it parses a toy language, and leaves the names to the index.

pub mod parser;
pub mod timing;

use std::{collections::BTreeMap, error::Error};
use stet_scopeindex::{Conflict, ConflictKind, Index, Location, Resolution};

/// This makes `cargo test` run the programs in README.md.
#[cfg(doctest)]
#[doc = include_str!("../../../README.md")]
struct Readme;

pub type Result<T> = std::result::Result<T, Box<dyn Error>>;

/// Keeps the text of each file, and tells the index whenever one changes.
pub struct Editor {
    pub index: Index,
    texts: BTreeMap<String, String>,
}

impl Editor {
    pub fn new() -> Result<Self> {
        Ok(Editor { index: Index::new()?, texts: BTreeMap::new() })
    }

    pub fn write(&mut self, path: &str, text: &str) -> Result<()> {
        self.index.set_file(path, &parser::parse(text))?;
        self.texts.insert(path.into(), text.into());
        Ok(())
    }

    pub fn remove(&mut self, path: &str) -> Result<()> {
        self.index.remove_file(path)?;
        self.texts.remove(path);
        Ok(())
    }

    /// Says where the last `word` in a file is declared.
    pub fn jump(&mut self, path: &str, word: &str) -> Result<String> {
        let resolution = self.index.definition_at(path, self.cursor(path, word)?)?;
        Ok(self.describe(&resolution))
    }

    /// Lists the places that refer to the last `word` in a file.
    pub fn uses(&mut self, path: &str, word: &str) -> Result<Vec<String>> {
        let references = self.index.uses_at(path, self.cursor(path, word)?)?;
        Ok(references.iter().map(|reference| self.place(&reference.location)).collect())
    }

    pub fn unused_imports(&mut self, path: &str) -> Result<Vec<String>> {
        let spans = self.index.unused_imports(path)?;
        Ok(spans
            .into_iter()
            .map(|span| self.place(&Location { path: path.into(), span }))
            .collect())
    }

    /// Renames the last `word` in a file. If that would cause conflicts, it changes nothing, and
    /// returns a warning for each.
    pub fn rename(&mut self, path: &str, word: &str, new_name: &str) -> Result<Vec<String>> {
        if !parser::is_name(new_name) {
            return Err(format!("{new_name:?} isn't a name").into());
        }

        let plan = self.index.rename_at(path, self.cursor(path, word)?, new_name)?;
        if !plan.conflicts.is_empty() {
            return Ok(plan.conflicts.iter().map(|conflict| self.warning(conflict)).collect());
        }

        for edits in plan.edits.chunk_by(|a, b| a.path == b.path) {
            let mut text = self.texts[&edits[0].path].clone();
            // The last edit is made first, so that the others' spans stay right.
            for Location { span, .. } in edits.iter().rev() {
                text.replace_range(span.start as usize..span.end as usize, new_name);
            }
            self.write(&edits[0].path, &text)?;
        }
        Ok(vec![])
    }

    pub fn text(&self, path: &str) -> Option<&str> {
        self.texts.get(path).map(String::as_str)
    }

    fn warning(&self, conflict: &Conflict) -> String {
        let place = self.place(&conflict.location);
        let meaning = self.describe(&conflict.would_mean);
        match conflict.kind {
            ConflictKind::Duplicate => format!("{place} already has that name"),
            ConflictKind::Captured => format!("{place} would be captured by {meaning}"),
            ConflictKind::Shadowed => format!("{place} would mean {meaning}"),
            ConflictKind::Ambiguous => format!("{place} may also mean something else"),
        }
    }

    /// Returns the offset of the last `word` in a file, which may be part of a dotted one.
    fn cursor(&self, path: &str, word: &str) -> Result<u32> {
        let text = self.texts.get(path).ok_or("no such file")?;
        let (_, span) = parser::words(text)
            .flat_map(parser::parts)
            .rfind(|(other, _)| *other == word)
            .ok_or("no such word")?;
        Ok(span.start)
    }

    /// Writes a location as path:line:column.
    fn place(&self, location: &Location) -> String {
        let before = &self.texts[&location.path][..location.span.start as usize];
        let column = before.chars().rev().take_while(|&c| c != '\n').count() + 1;
        format!("{}:{}:{column}", location.path, before.matches('\n').count() + 1)
    }

    fn describe(&self, resolution: &Resolution) -> String {
        match resolution {
            Resolution::Found(location) => self.place(location),
            Resolution::Ambiguous(locations) => locations
                .iter()
                .map(|location| self.place(location))
                .collect::<Vec<_>>()
                .join(" or "),
            Resolution::Unresolved => "unresolved".into(),
        }
    }
}
