// The text above the plot, and the legend below it. Each is drawn from the top left corner.
import markup
import ./analysis { Analysis }
import ./layout { Rect }
import ./lettering { bold_widening, wrapped }
import ./marks { Mark, px, shade_for }
import ./surprise { Verdict }
import ./wording

const legend_size = 12.0
const legend_column = 250.0
const legend_row = 22.0

// Stacks things, one below another.
pub type Stack { width: F64, pub readonly height: F64 = 0.0, pub readonly parts: List<Html> = [] }

fn Stack.add_text(edit self, text: Str, size: F64, weight: Str = "normal", color: Str = "#33322e") {
  measured_size = if weight == "bold" { size * bold_widening } else { size }
  for line in wrapped(text, measured_size, @width) {
    @parts.push(
      "<text y='{px(@height + size)}' font-size='{size}' font-weight='{weight}' fill='{color}'>{line}</text>\n"
    )
    @height += size * 1.45
  }
}

pub fn heading(analysis: Analysis, order: [Int], width: F64) -> Stack {
  var stack = Stack { width }
  stack.add_text(wording.title(analysis, order), 20.0, weight: "bold")
  stack.add_text(wording.assumptions(analysis), 13.0, color: "#6b6962")
  for line in wording.merges(analysis.crosstab) { stack.add_text(line, 13.0, color: "#6b6962") }
  stack.height += 6.0
  stack.add_text(wording.strongest_surprise(analysis, order), 14.0)
  if wording.worth_a_look(analysis, order) is some(text) { stack.add_text(text, 14.0) }
  stack
}

// Has a column for more than expected, one for fewer, and one for the rest.
pub fn legend(analysis: Analysis, width: F64) -> Stack {
  var stack = Stack { width }
  verdicts: List<Verdict> = [:far_more, :far_fewer, :as_expected, :more, :fewer, :not_judged]
  for at, verdict in verdicts {
    meaning = wording.meaning(verdict, analysis.min_expected)
    stack.parts.push(legend_entry(:box(shade_for(verdict)), meaning, at))
  }

  stack.parts.push(legend_entry(:marker(:gray), "no responses (colored if that's a surprise)", 6))
  stack.height = 3.0 * legend_row + 4.0
  stack.add_text(wording.footnote, 11.0, color: "#6b6962")
  stack
}

fn legend_entry(mark: Mark, meaning: Str, at: Int) -> Html {
  rect = Rect {
    x: F64(at % 3) * legend_column,
    y: F64(at / 3) * legend_row,
    width: 18.0,
    height: 14.0,
  }

  "{mark.svg(rect)}<text x='{rect.x + 25.0}' y='{rect.y + 11.0}' font-size='{legend_size}' fill='#33322e'>{meaning}</text>\n"
}
