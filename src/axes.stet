// Names each split's question and answers, in a band along one side of the plot.
import markup
import ./crosstab { Question }
import ./layout { Layout, Side, Split }
import ./lettering { Item, bold_widening, shortened, spread, text_width }
import ./marks { px }
import ./wording

const label_size = 12.0
const question_size = 13.0
const line_height = 14.0
const label_spacing = 8.0
const longest_label = 36  // In columns. A tile's tooltip has its answers in full.
const longest_question = 64

// How far each part of a band is from its inner edge.
const bracket_at = 8.0
const labels_at = 18.0
const question_room = 22.0

pub data Axes {
  svg: Html,
  room: [F64; 4],  // How much each side's bands take up, in the order of Side.
}

pub fn Axes.room_on(self, side: Side) -> F64 { @room[Int(side)] }

// Where a side has several bands, the later split is nearer to the tiles.
pub fn draw(layout: Layout, questions: [Question]) -> Axes {
  question_names = shortened(questions.map(question => question.column.name), longest_question)
  var parts = List<Html>(), room = [0.0; 4]
  for split in reverse layout.splits {
    band = Band { side: split.side, layout, offset: room[Int(split.side)] }
    (labels, thickness) = band.labels(split, questions[split.question])
    parts.push(labels)
    name = question_names[split.question]
    parts.push(band.question_name(name, out: thickness + question_room / 2.0))
    room[Int(split.side)] += thickness + question_room
  }

  Axes { svg: "<g id='axes' fill='#33322e'>\n{parts}</g>", room }
}

data Band { side: Side, layout: read Layout, offset: F64 }

fn Band.length(self) -> F64 {
  if @side.is_across { @layout.width } else { @layout.height }
}

// Returns the point that's `along` the band, and `out` from its inner edge.
fn Band.point(self, along: F64, out: F64) -> Text {
  (x, y) = match @side {
    :top => (along, -(@offset + out))
    :bottom => (along, @layout.height + @offset + out)
    :left => (-(@offset + out), along)
    :right => (@layout.width + @offset + out, along)
  }

  "{px(x)} {px(y)}"
}

// A name that's longer than its side shrinks to fit.
fn Band.question_name(self, text: Str, out: F64) -> Html {
  turn = if @side.is_across { 0 } else if @side.is_far { 90 } else { -90 }
  place = "translate({@point(@length() / 2.0, out)}) rotate({turn})"
  size = min(question_size, @length() / text_width(text, bold_widening))
  "<text transform='{place}' dy='0.35em' text-anchor='middle' font-size='{px(size)}' font-weight='bold'>{text}</text>\n"
}

// Draws a bracket for each span, with a line to its answer's name, and returns how thick that is.
// Names run along the top or bottom if they fit well, and otherwise point away from the plot. If
// there are too many even for that, they shrink, so that none is left out.
fn Band.labels(self, split: Split, question: Question) -> (Html, F64) {
  names = shortened(question.answers.map(answer => wording.answer_name(answer)), longest_label)
  widths = split.spans.map(span => text_width(names[span.position], label_size))
  runs_along = @side.is_across and widths.sum(width => width + label_spacing) <= 0.85 * @length()
  scale = if runs_along { 1.0 } else { min(1.0, @length() / F64(widths.size) / line_height) }
  items = List.filled_by(widths.size, at => Item {
    wanted: split.spans[at].start + split.spans[at].length / 2.0,
    size: if runs_along { widths[at] + label_spacing } else { line_height * scale },
  })

  out = if runs_along { labels_at + line_height / 2.0 } else { labels_at + 3.0 }
  turn = if @side.is_across and not runs_along { -90 } else { 0 }
  anchor = if runs_along { "middle" } else if @side is :top | :right { "start" } else { "end" }
  var parts = List<Html>()
  for at, center in spread(items, @length()) {
    span = split.spans[at]
    bracket = "M{@point(span.start, bracket_at)}L{@point(span.start + span.length, bracket_at)}"
    leader = "M{@point(items[at].wanted, bracket_at)}L{@point(center, labels_at)}"
    style = if question.answers[span.position] is :skipped { "italic" } else { "normal" }
    parts.push("""
      <path d='{bracket}{leader}' fill='none' stroke='#aaa79f'/>
      <text transform='translate({@point(center, out)}) rotate({turn})' dy='0.35em' text-anchor='{anchor}' font-style='{style}'>{names[span.position]}</text>

      """)
  }

  widest = widths.max() else panic("some block touches every side")
  thickness = if runs_along { labels_at + line_height } else { out + widest * scale }
  svg: Html = "<g font-size='{px(label_size * scale)}'>\n{parts}</g>\n"
  (svg, thickness)
}
