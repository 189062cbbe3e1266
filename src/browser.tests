// Works out from an exported page's style how a browser would show it. This knows just the parts of
// CSS that the tests ask about, and panics at a selector or a medium that it can't read.
import html
import html/css_syntax
import ./analysis
import ./layout { Layout }
import ./report
import ./study { Study }

data Rule { selector: Text, property: Text, value: Text }

pub fn page_of(study: Study) -> Text {
  report.page(study, Layout.new(study), analysis.analyze(study) else panic("no question")).text()
}

fn declarations(selector: Str, block: Str) -> List<Rule> {
  block.split(';').filter(part => not part.is_blank()).map(part => {
    (property, some(value)) = part.cut(':') else panic("{part} has no value")
    Rule { selector, property: property.trim(), value: value.trim() }
  })
}

// Returns the rules that apply to a medium, which is "screen" or "print".
fn rules_of(page: Str, medium: Str) -> List<Rule> {
  sheet = (page.cut_text("<style>").1 else panic("it has no style")).cut_text("</style>").0
  var rules = List<Rule>(), applies = true
  for block in css_syntax.strip_comments(sheet).split('}') {
    parts = block.split('{').map(part => "{part.trim()}")
    if parts.size == 1 {
      applies = true
      continue
    }

    if parts.size == 3 {
      if parts[0] is not "@media screen" | "@media print" { panic("can't read {parts[0]}") }
      applies = parts[0] == "@media {medium}"
    }

    if not applies { continue }
    for selector in parts[parts.size - 2].split(',') {
      rules.append(declarations(selector.trim(), parts[parts.size - 1]))
    }
  }

  rules
}

fn selects(selector: Str, tag: html.Tag) -> Bool {
  if not selector.trim_prefix(".").bytes
      .all(byte => byte.is_letter() or byte.is_digit() or byte == '_') {
    panic("can't read {selector}")
  }

  selector == tag.name or selector == ".{tag.get("class") else ""}"
}

fn declared(rules: [Rule], tag: html.Tag, property: Str) -> Text? {
  all = rules.filter(rule => selects(rule.selector, tag))
    + declarations("", tag.get("style") else "")
  all.last_where(rule => rule.property == property)?.value
}

fn collapsed(text: Str) -> Text {
  var shown = ""
  for char in text.replace("\n", " ").chars {
    if char != ' ' or not shown.ends_with(" ") { shown.push_char(char) }
  }

  shown
}

// Returns what's shown of the title, and of each heading, paragraph, bullet and label, with the
// name of its element. A no-break space looks like any other.
pub fn shown_blocks(page: Str) -> List<(Text, Text)> {
  rules = rules_of(page, "screen")
  var blocks = List<(Text, Text)>(), words = "", keeps_spaces = false
  for token in html.tokens(page) {
    match token {
      :start(tag) => if tag.name is "title" | "h1" | "p" | "li" | "text" {
        words.clear()

        // No style applies to the title, which is shown on the browser's tab.
        keeps_spaces = tag.name != "title"
          and (declared(rules, tag, "white-space") else "normal") is "pre" | "pre-wrap"
      } else if tag.name == "br" {
        words.add("\n")
      }
      :text(text) => words.add(if keeps_spaces { text } else { collapsed(text) })
      :end(name) => if name is "title" | "h1" | "p" | "li" | "text" {
        blocks.push((name, words.replace("\u{a0}", " ")))
      }
      :comment(_) => {}
    }
  }

  blocks
}
