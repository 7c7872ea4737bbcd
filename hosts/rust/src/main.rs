//! Plays a short editing session, and prints what the index says along the way.

use editor::{Editor, Result};

fn main() -> Result<()> {
    let mut editor = Editor::new()?;
    editor.write("shapes", "pub def area\npub def draw")?;
    editor.write("prelude", "pub from shapes *\npub from cards *")?;
    editor
        .write("main", "from prelude *\nfrom shapes area as extent\n{ def size area draw deal }")?;

    println!("draw is declared at {}", editor.jump("main", "draw")?);
    println!("deal is {}", editor.jump("main", "deal")?);

    println!("Adding the file cards, which exports deal and another draw.");
    editor.write("cards", "pub from prelude *\npub def deal\npub def draw")?;
    println!("draw is declared at {}", editor.jump("main", "draw")?);
    println!("deal is declared at {}", editor.jump("main", "deal")?);

    editor.write("report", "import prelude as all\nall.area")?;
    println!("all.area is declared at {}", editor.jump("report", "area")?);
    println!("area is used at {}", editor.uses("shapes", "area")?.join(", "));
    println!("unused imports: {}", editor.unused_imports("main")?.join(", "));

    for new_name in ["size", "deal", "surface"] {
        let warnings = editor.rename("shapes", "area", new_name)?;
        let outcome = if warnings.is_empty() { "done".into() } else { warnings.join("; ") };
        println!("renaming area to {new_name}: {outcome}");
    }

    println!("main is now:\n{}", editor.text("main").ok_or("main is gone")?);
    println!("report is now:\n{}", editor.text("report").ok_or("report is gone")?);
    Ok(())
}
