// Exports a study, and reads the words of an exported page.
import html
import ../layout { Layout }
import ../report
import ../study { Study }
import ./sketches { analyzed }

pub fn exported(study: Study) -> Text {
  report.page(study, Layout.new(study), analyzed(study)).text()
}

// Returns the words of each heading, paragraph and bullet, grouped under their headings.
pub fn sections(page: Str) -> List<List<Text>> {
  var found = List<List<Text>>(), words = ""
  for token in html.tokens(page) {
    match token {
      :start(tag) => {
        if tag.name is "h1" | "h2" { found.push([]) }
        if tag.name is "h1" | "h2" | "p" | "li" { words.clear() }
        if tag.name == "br" { words.add("\n") }
      }
      :text(text) => words.add(text)
      :end(name) => if name is "h1" | "h2" | "p" | "li" { found[found.size - 1].push(words) }
      :comment(_) => {}
    }
  }

  found
}

// Returns the words of each paragraph and bullet.
pub fn blocks_of(page: Str) -> List<Text> { sections(page).flat_map(section => copy section[1..]) }

pub fn sets(blocks: [Text]) -> List<Text> {
  blocks.filter(block => block.starts_with("Hold ") or block.starts_with("Keep "))
}
