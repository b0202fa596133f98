// The words in the picture: the heading, the composed formulas and the followed guests' cards.
import markup
import ./arrivals { Arrival }
import ./cast { Star }
import ./formula { Positive }
import ./hotel
import ./numbers { exact }
import ./scenery { digits_font, gold, muted, paper }
import ./sentence { Sentence }
import ./wording

const card_color = "#24284a"
const summary_width = 850
const card_width = 660
const card_gap = 10
const card_groups_per_line = 17

// The summary lists the original guests and the latest arrivals.
const summary_arrivals = 6

// A line of text, which shrinks if it wouldn't fit in `width`.
pub fn line(text: Str, x: Int, y: Int, font_size: Int, color: Str, width: Int) -> Html {
  plain_line(Sentence(text), x, y, font_size, color, width)
}

fn plain_line(words: Sentence, x: Int, y: Int, font_size: Int, color: Str, width: Int) -> Html {
  fitting_size = F64(width) / (0.6 * F64(max(words.text.char_count(), 1)))
  size = min(F64(font_size), fitting_size).to_fixed(1)
  "<text x=\"{x}\" y=\"{y}\" font-size=\"{size}\" fill=\"{color}\">{words.text}</text>\n"
}

// The lines that may have a name in them. `clip_id` is the id of the path that cuts one off.
table Row  | x: Int | y: Int | font_size: Int | color: Str | clip_id: Literal {
  title    | 0      | 88     | 36             | paper      | "title"
  subtitle | 0      | 124    | 20             | muted      | "subtitle"
  caption  | 44     | 27     | 16             | paper      | "caption"
}

fn Row.clip(self, width: Int) -> Html {
  band: Html = match self {
    :title => "<rect y=\"52\" width=\"{width}\" height=\"50\"/>"
    :subtitle => "<rect y=\"102\" width=\"{width}\" height=\"40\"/>"
    :caption => "<rect width=\"{width}\" height=\"40\"/>"
  }

  "<clipPath id=\"{@clip_id}\">{band}</clipPath>"
}

// Accents can be piled on a letter to any height, so these keep a name off the lines above and
// below. A picture has to hold them once. A heading only needs one if it has an arrival's name.
pub fn clips(arrival_names: [Text?], width: Int) -> Html {
  for_cards = Row.caption.clip(card_width)
  if arrival_names.all(name => name is none) { return for_cards }
  "{for_cards}{Row.title.clip(width)}\n{Row.subtitle.clip(width)}"
}

// A name may have any letters, in whatever font the viewer finds for them, so their width is only a
// guess. The viewer is told to fit the line to that.
fn fitted_line(row: Row, words: Sentence, width: Int) -> Html {
  ems = F64(words.text.char_list().sum(char => usual_width(char))) / 100.0
  size = min(F64(row.font_size), F64(width) / ems)
  """
    <text x="{row.x}" y="{row.y}" font-size="{size.to_fixed(2)}" textLength="{(size * ems).to_fixed(1)}" lengthAdjust="spacingAndGlyphs" clip-path="url(#{row.clip_id})" fill="{row.color}">{words.text}</text>

    """
}

pub fn heading(title: Sentence, subtitle: Sentence, width: Int) -> Html {
  "{heading_line(:title, title, width)}{heading_line(:subtitle, subtitle, width)}"
}

fn heading_line(row: Row, words: Sentence, width: Int) -> Html {
  if words.has_name {
    fitted_line(row, words, width - 2 * (button_width + button_gap))
  } else {
    plain_line(words, row.x, row.y, row.font_size, row.color, width)
  }
}

pub const button_width = 130
pub const button_gap = 14

// It's low enough to fit above the heading. Its label can't be selected, as by a double click.
pub fn button(label: Str) -> Html {
  """
    <rect width="{button_width}" height="40" rx="10" fill="{gold}"/>
    <text x="{button_width / 2}" y="27" font-size="20" font-weight="bold" text-anchor="middle" fill="{scenery.ink}" style="-webkit-user-select: none; user-select: none">{label}</text>
    """
}

// One formula for each group of guests, which says where they are after these arrivals.
pub fn summary(history: [Arrival]) -> Html {
  moves = hotel.composed_moves(history)
  skipped = max(history.size - summary_arrivals, 0)
  var rows: List<Html> = [summary_row(wording.group(history, moves, 0), 0)]
  if skipped > 0 {
    note = "⋮  {skipped.with_noun("earlier arrival", "earlier arrivals")}"
    rows.push(line(note, 56, row_y(rows.size), 16, muted, 600))
  }

  for stage in skipped + 1..=history.size {
    rows.push(summary_row(wording.group(history, moves, stage), rows.size))
  }

  if history[skipped..].has(:endless_buses) {
    note = "{wording.queue_formula} is a passenger's place in the queue"
    rows.push(line(note, 56, row_y(rows.size), 16, muted, 760))
  }

  """
    <rect width="{summary_width}" height="{row_y(rows.size) - 14}" rx="10" fill="{card_color}"/>
    {line("Where everyone is, with all their moves composed", 20, 30, 16, muted, 800)}{rows}
    """
}

fn row_y(row: Int) -> Int { 68 + 36 * row }

fn summary_row(group: wording.Group, row: Int) -> Html {
  y = row_y(row)
  color = scenery.group_color(group.stage)
  """
    <circle cx="32" cy="{y - 7}" r="10" fill="{color}"/>
    {line(group.who, 56, y, 20, paper, 290)}{line("is in room {group.room}", 350, y, 20, color, 485)}
    """
}

// A card is as tall at every stage as its last and longest room needs.
fn card_height(star: Star) -> Int {
  46 + 20 * numbers.in_three_lines(star.rooms[star.rooms.size - 1], card_groups_per_line).size
}

pub fn cards_height(cast: [Star]) -> Int { cast.sum(star => card_height(star) + card_gap) }

// A card for each followed guest, with their rooms up to this stage.
pub fn cards(cast: [Star], stage: Int) -> List<Html> {
  var drawn = List<Html>(), top = 0
  for star in cast {
    rooms = star.rooms_until(stage)
    body = if rooms.is_empty() {
      line("not here yet", 44, 52, 15, muted, card_width)
    } else {
      rooms_line(rooms)
    }

    height = card_height(star)
    drawn.push(scenery.placed(0, top, """
      <rect width="{card_width}" height="{height}" rx="10" fill="{card_color}"/>
      <circle cx="23" cy="21" r="9" fill="{scenery.group_color(star.guest.first_stage())}" stroke="{gold}" stroke-width="2"/>
      {caption(star.caption(stage))}{body}
      """))
    top += height + card_gap
  }

  drawn
}

// A card's first line.
fn caption(words: Sentence) -> Html { fitted_line(:caption, words, card_width - 56) }

// Roughly how wide a character is, in hundredths of the font's size.
table usual_width(char: Char) -> Int {
  ' ' or ',' or '.' or ':' or '\'' or 'I' or 'i' or 'j' or 'l' => 30
  '(' or ')' or '-' or 'f' or 'r' or 't' => 40
  'M' or 'W' or 'm' or 'w'               => 95
  'A'..='Z'                              => 68
  '\u{300}'..='\u{36f}'                  => 0  // These accents go on the letter before.
  '\u{0}'..='\u{10ff}'                   => 62
  else                                   => 100
}

// The latest room, after as many of the earlier ones as fit on its line. Hovering shows every
// digit.
fn rooms_line(rooms: [Positive]) -> Html {
  room = rooms[rooms.size - 1]
  lines = numbers.in_three_lines(room, card_groups_per_line)
  space = 4 * card_groups_per_line - lines[0].size - "… → ".char_count()
  var earlier = ""
  for before in reverse rooms[..rooms.size - 1] {
    if lines.size > 1 { break }
    longer = "{exact(before)} → {earlier}"
    if longer.char_count() > space {
      if space >= 0 { earlier = "… → {earlier}" }
      break
    }

    earlier = longer
  }

  more: List<Html> = lines[1..].map(next => "<tspan x=\"44\" dy=\"20\">{next}</tspan>")
  """
    <text x="44" y="52" font-family="{digits_font}" font-size="14.5" font-weight="bold" fill="{gold}"><title>room {exact(room)}</title><tspan fill="{muted}">{earlier}</tspan>{lines[0]}{more}</text>
    """
}
