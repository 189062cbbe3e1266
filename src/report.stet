// The export: one web page with the diagram and a plain explanation of each path that's listed.
import markup
import ./analysis { Analysis }
import ./arrows { Id }
import ./explain
import ./layout { Layout }
import ./picture
import ./study { Study }

const opening: Html = """
  <!doctype html>
  <meta charset="utf-8">
  <meta name="generator" content="Cause and Effect Sketch">

  """

// The elements that show names keep their spaces, and so would show any line break in their source.
// On a screen, the picture's frame is as wide as the text, or as the picture if that's wider. It
// stays centered, and leaves room in the window for a margin and a scroll bar.
const style: Html = """
  <style>
  body \{ font: 17px/1.5 Georgia, serif; max-width: 50em; margin: 2em auto; padding: 0 1em; color: #222; background: white }
  svg \{ max-width: 100%; height: auto }
  figure \{ margin: 1em 0 }
  figcaption \{ font-size: 15px; color: #555 }
  h1, p, li \{ white-space: pre-wrap }
  text \{ white-space: pre }
  li \{ margin-bottom: 0.6em; break-inside: avoid }
  .misleading_open \{ color: #cf222e }
  .causal_open \{ color: #1a7f37 }
  .misleading_closed, .causal_closed \{ color: #1f7f95 }
  @media screen \{
    .frame \{ --frame: clamp(100%, var(--picture), 100vw - 3em); width: var(--frame); margin-left: calc(50% - var(--frame) / 2); overflow-x: auto }
    svg \{ min-width: var(--least) }
  }
  </style>
  """

const legend = "The colors go by the paths that are listed below. Thick red arrows are on an open misleading path, green ones on an open causal path, dotted blue ones only on closed paths, and thin gray ones on none. A variable in a heavy yellow box is held fixed, and one with a dashed outline is unmeasured. ● marks the cause, and ◎ the outcome."

const selection_legend = "A variable in a blue box with a wide striped border is selected on: it decides who is in the sample."

const tangle_warning =
  "Some arrows run together in this picture, so go by the list of arrows at the end."

const method = "A causal path follows the arrows from the cause to the outcome, and any other path is misleading. Each is judged by d-separation, taking the diagram to be right and complete. Variables in [brackets] are held fixed, and those in (parentheses) are unmeasured."

const selection_method = "Those in \{braces} are selected on, which opens and closes paths just as holding them fixed would."

// Says whether this program wrote the file.
pub fn is_report(contents: [u8]) -> Bool { contents.starts_with(opening.text()) }

pub fn page(study: Study, layout: Layout, found: Analysis) -> Html {
  title = "Does {study.name(found.question.cause)} cause {study.name(found.question.outcome)}?"
  tab_title = title.replace("  ", " \u{a0}")  // No style can keep the spaces there.
  held = if study.held().is_empty() { "nothing" } else { explain.name_list(study, study.held()) }
  selected = if_selected(
    study,
    "Selected on: {explain.name_list(study, study.selections())}. {explain.about_sample}",
  )

  var cautions = explain.cautions(study, found)
  if layout.is_tangled { cautions.push(tangle_warning) }
  drawn = picture.draw(study, layout, found.listing.trails)
  assumed = study.arrows.all.map(arrow => path_line(study, [arrow.from, arrow.to]))
  """
    {opening}<title>{tab_title}</title>
    {style}
    <h1>{title}</h1>
    <p><strong>{explain.verdict(study, found)}</strong> Held fixed: {held}.{selected}</p>
    {cautions.map(paragraph)}<figure>
    <div class="frame" style="--picture: {drawn.width}px; --least: {drawn.min_width()}px">{drawn.svg}</div>
    <figcaption>{legend}{if_selected(study, selection_legend)}</figcaption>
    </figure>
    <h2>Paths</h2>
    <p>{method}{if_selected(study, selection_method)}</p>
    {paths(study, found)}
    <h2>Suggested sets</h2>
    {suggestions(study, found)}
    <h2>The arrows that were assumed</h2>
    {bullets(assumed)}

    """
}

// Returns words to add to a paragraph. A page speaks of selection only if its study has one.
fn if_selected(study: Study, words: Str) -> Text {
  if study.selections().is_empty() { "" } else { " {words}" }
}

fn paragraph(text: Str) -> Html { "<p>{text}</p>\n" }

fn bullet(item: Html) -> Html { "<li>{item}</li>\n" }

fn bullets(items: [Html]) -> Html { "<ul>\n{items.map(item => bullet(item))}</ul>" }

// Each name is isolated, or a browser would swap two right-to-left names around their arrow.
fn path_line(study: Study, ids: [Id]) -> Html {
  var parts = List<Html>()
  for at, id in ids {
    if at > 0 {
      parts.push("{explain.arrow_between(study, ids[at - 1], id)}")
    }

    parts.push("<bdi>{explain.marked_name(study, id)}</bdi>")
  }

  "{parts}"
}

fn paths(study: Study, found: Analysis) -> Html {
  if found.listing.trails.is_empty() { return paragraph(explain.no_paths) }
  var items = List<Html>()
  for trail in found.listing.trails {
    items.push("""
      <li><strong class="{trail.kind.name}">{path_line(study, trail.ids)}</strong> <em>({explain.kind_title(trail.kind)})</em><br>{explain.path(study, found, trail)}</li>

      """)
  }

  "<ol>\n{items}</ol>"
}

fn suggestions(study: Study, found: Analysis) -> Html {
  sets = explain.suggested_sets(study, found.suggestions)
  if sets.is_empty() { return paragraph(explain.no_suggestion(found)) }
  more: Html = if found.suggestions.has_all { "" } else { paragraph(explain.more_suggestions) }
  items: List<Html> = sets.map(words => "{words}")
  "{paragraph(explain.about_suggestions(study, found.suggestions))}{bullets(items)}{more}"
}
