// Works out from an exported page's style how a browser would show it. This knows just the parts of
// CSS that the tests ask about, and panics at a selector or a medium that it can't read.
import html
import html/css_syntax

data Rule { selector: Text, property: Text, value: Text }

fn declarations(selector: Str, block: Str) -> List<Rule> {
  block.split(';').filter(part => not part.is_blank()).map(part => {
    (property, some(value)) = part.cut(':') else panic("{part} has no value")
    Rule { selector, property: property.trim(), value: value.trim() }
  })
}

// Returns the rules that apply to a medium, which is "screen" or "print".
fn rules_of(page: Str, medium: Str) -> List<Rule> {
  sheet = (page.cut_text("<style>").1 else panic("it has no style")).cut_text("</style>").0
  var rules = List<Rule>(), applies = true
  for block in css_syntax.strip_comments(sheet).split('}') {
    parts = block.split('{').map(part => "{part.trim()}")
    if parts.size == 1 {
      applies = true
      continue
    }

    if parts.size == 3 {
      if parts[0] is not "@media screen" | "@media print" { panic("can't read {parts[0]}") }
      applies = parts[0] == "@media {medium}"
    }

    if not applies { continue }
    for selector in parts[parts.size - 2].split(',') {
      rules.append(declarations(selector.trim(), parts[parts.size - 1]))
    }
  }

  rules
}

fn selects(selector: Str, tag: html.Tag) -> Bool {
  if not selector.trim_prefix(".").bytes
      .all(byte => byte.is_letter() or byte.is_digit() or byte == '_') {
    panic("can't read {selector}")
  }

  selector == tag.name or selector == ".{tag.get("class") else ""}"
}

fn declared(rules: [Rule], tag: html.Tag, property: Str) -> Text? {
  all = rules.filter(rule => selects(rule.selector, tag))
    + declarations("", tag.get("style") else "")
  var value = copy (try all.last_where(rule => rule.property == property)).value
  while value.cut_text("var(") is (before, some(rest)) {
    (name, some(after)) = rest.cut(')') else panic("can't read {value}")
    value = "{before}{declared(rules, tag, name) else panic("there's no {name}")}{after}"
  }

  value
}

fn collapsed(text: Str) -> Text {
  var shown = ""
  for char in text.replace("\n", " ").chars {
    if char != ' ' or not shown.ends_with(" ") { shown.push_char(char) }
  }

  shown
}

// Returns what's shown of the title, and of each heading, paragraph, bullet and label, with the
// name of its element. A no-break space looks like any other.
pub fn shown_blocks(page: Str) -> List<(Text, Text)> {
  rules = rules_of(page, "screen")
  var blocks = List<(Text, Text)>(), words = "", keeps_spaces = false
  for token in html.tokens(page) {
    match token {
      :start(tag) => if tag.name is "title" | "h1" | "p" | "li" | "text" {
        words.clear()

        // No style applies to the title, which is shown on the browser's tab.
        keeps_spaces = tag.name != "title"
          and (declared(rules, tag, "white-space") else "normal") is "pre" | "pre-wrap"
      } else if tag.name == "br" {
        words.add("\n")
      }
      :text(text) => words.add(if keeps_spaces { text } else { collapsed(text) })
      :end(name) => if name is "title" | "h1" | "p" | "li" | "text" {
        blocks.push((name, words.replace("\u{a0}", " ")))
      }
      :comment(_) => {}
    }
  }

  blocks
}

// The page's scroll bar counts as part of the window in a length such as 100vw.
pub data Window { width: Int, scroll_bar: Int = 17, medium: Text = "screen" }

// A box's left edge and its width, in pixels.
pub data Span { left: F64, width: F64 }

pub fn Span.right(self) -> F64 { @left + @width }

// `frame` is the box around the picture, which scrolls sideways if `frame_scrolls` is true.
pub data Placed {
  column: Span,
  frame: Span,
  frame_scrolls: Bool,
  picture: Span,
  full_width: F64,
  name_size: F64,
}

// Works out a length, such as "calc(50% - 3em)". A percentage is of `whole`.
fn pixels(length: Str, whole: F64, window: Window) -> F64 {
  parts = css_syntax.split_at_spaces(length)
  for sign in ["-", "/"] {
    at = parts.find_last_where(part => part == sign) else continue
    before = pixels(parts[..at].join(" "), whole, window)
    after = pixels(parts[at + 1..].join(" "), whole, window)
    return if sign == "-" { before - after } else { before / after }
  }

  if length.cut('(') is (name, some(rest)) {
    values =
      css_syntax.split_outside(rest[..rest.size - 1], ",").map(part => pixels(part, whole, window))
    return match name {
      "" | "calc" => values[0]
      "clamp" => max(values[0], min(values[1], values[2]))
      else => panic("can't read {length}")
    }
  }

  for (unit, hundred) in [
    ("px", 100.0),
    ("em", 1700.0),
    ("%", whole),
    ("vw", F64(window.width)),
    ("", 100.0),
  ] {
    if length.strip_suffix(unit)?.to_float() is some(count) { return count * hundred / 100.0 }
  }

  panic("can't read {length}")
}

// Returns the left one of a margin's or a padding's sides, as in "2em auto".
fn left_side(rules: [Rule], tag: html.Tag, property: Str) -> Text {
  if declared(rules, tag, "{property}-left") is some(side) { return side }
  sides = declared(rules, tag, property) else return "0"
  css_syntax.split_at_spaces(sides).last() else panic("{property} is empty")
}

// Returns where an element's content goes, inside its parent's.
fn span_of(rules: [Rule], tag: html.Tag, parent: Span, window: Window) -> Span {
  padding = pixels(left_side(rules, tag, "padding"), parent.width, window)
  var width = pixels(
    declared(rules, tag, "width") else tag.get("width") else "100%",
    parent.width - 2.0 * padding,
    window,
  )
  if declared(rules, tag, "max-width") is some(most) {
    width = min(width, pixels(most, parent.width, window))
  }

  if declared(rules, tag, "min-width") is some(least) {
    width = max(width, pixels(least, parent.width, window))
  }

  margin = left_side(rules, tag, "margin")
  left = if margin == "auto" {
    (parent.width - width) / 2.0
  } else {
    pixels(margin, parent.width, window) + padding
  }

  Span { left: parent.left + left, width }
}

pub fn placed(page: Str, window: Window) -> Placed {
  var rules = rules_of(page, window.medium)
  whole = Span { left: 0.0, width: F64(window.width - window.scroll_bar) }
  column = span_of(rules, html.Tag { name: "body" }, whole, window)
  var frame = column, frame_scrolls = false
  for token in html.tokens(page[page.find_bytes("<figure") else panic("it has no figure")..]) {
    :start(tag) = token else continue
    span = span_of(rules, tag, frame, window)
    if tag.name == "svg" {
      full_width = pixels(tag.get("width") else "", 0.0, window)
      name_size = pixels(tag.get("font-size") else "", 0.0, window) * span.width / full_width
      return Placed { column, frame, frame_scrolls, picture: span, full_width, name_size }
    }

    (frame, frame_scrolls) = (span, declared(rules, tag, "overflow-x") == "auto")

    // The picture inherits the variables of the elements around it.
    rules += declarations("svg", tag.get("style") else "")
      .filter(rule => rule.property.starts_with("--"))
  }

  panic("it has no picture")
}
