// No test can see the color of text, so this reads the style sheets that give a stamp its ink.
import colors
import palette

const page_sheet: Str = embed "../site/style.css"
const paper_sheet: Str = embed "../site/src/paper.css"

// This is WCAG's minimum for small text.
const least_contrast = 4.5

// Each of these could hide a stamp whatever its color, so the sheets keep them off it.
const hiding: [Str; _] = ["opacity", "filter", "background", "text-fill", "blend", "mask", "clip"]

data Style { selector: Text, property: Text, value: Text }

// This includes those under an @media or an @container.
fn styles_in(sheet: Str) -> List<Style> {
  code = sheet.split_text("/*").list().map(part => Text(part.cut_text("*/").1 else part)).join("")
  var found = List<Style>()
  for block in code.split('}') {
    (head, some(body)) = block.cut_last('{') else continue
    selector = head.cut_last('{').1 else head
    for declaration in body.split(';') {
      (property, some(value)) = declaration.cut(':') else continue
      found.push(Style { selector, property: property.trim(), value: value.trim() })
    }
  }

  found
}

// A color that this can't work out doesn't count as dark.
fn is_dark(value: Str, styles: [Style]) -> Bool {
  if value.strip_prefix("var(")?.strip_suffix(")") is some(name) {
    given = styles.filter(style => style.property == name)
    return not given.is_empty() and given.all(style => is_dark(style.value, styles))
  }

  ink = colors.parse(value) else return false
  ink.alpha() == 255 and palette.contrast(ink, colors.rgb(255, 255, 255)) >= least_contrast
}

// The styles that could leave a stamp, or any part of one, too faint to read on white paper.
fn faint_in(paper: Str) -> List<Text> {
  styles = styles_in(page_sheet + paper)
  on_stamps = styles.filter(style => style.selector.contains(".stamp"))
  expect on_stamps.any(style => style.selector.trim() == ".stamp" and style.property == "color")
  faint = on_stamps.filter(style => {
    if style.property == "color" { return not is_dark(style.value, styles) }
    hiding.any(word => style.property.contains(word))
  })

  faint.map(style => "{style.property}: {style.value}")
}

pub fn faint_stamp_styles() -> List<Text> { faint_in(paper_sheet) }

test "every stamp's ink is dark enough to read on white paper" { expect faint_stamp_styles() == [] }

test "a stamp that's made faint is noticed, wherever the sheet does it" {
  selector = each(".stamp", ".stamp-released", ".paper .stamp p")
  style = each("color: white", "color: transparent", "color: #ccc", "color: #0001", "opacity: .1")
  rule: Text = "{selector} \{ {style} }"
  expect faint_in(paper_sheet + each(rule, "@media print \{ {rule} }")).has(style)
  expect faint_in(paper_sheet + ".paper \{ --stamp-red: white }").has("color: var(--stamp-red)")
}
