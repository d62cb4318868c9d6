// Turns an HTML body into the lines that a reader sees.
import html
import html/appearance { Style, StyleSheet }
import ./marks { add_paragraph_edge, struck_out }
import ./rows

pub fn to_text(page: Str, with_quotes: Bool = false) -> Text {
  tokens = html.tokens(page)
  sheet = read_styles(tokens)
  ends = find_ends(tokens)
  var text = "", hidden_until = 0, struck_until = 0, preformatted_until = 0
  var tables = Tables {}
  for at, token in tokens {
    if at < hidden_until { continue }

    match token {
      :start(tag) => {
        style = style_of(tag, sheet)
        if at >= struck_until and is_struck(tag, style) { struck_until = ends[at] else tokens.size }

        // A quotation parts the lines around it, even if it's left out.
        if is_quote(tag) { add_break(edit text, tag.name) }
        if is_hidden(tag, style) or (is_quote(tag) and not with_quotes) {
          if ends[at] is some(end) {
            hidden_until = end + 1
            continue
          }

          // With no end tag it's unclear how much is hidden, so nothing more is believed.
          struck_until = tokens.size
        }

        if at >= preformatted_until and (style.keeps_line_breaks else (tag.name == "pre")) {
          preformatted_until = ends[at] else tokens.size
        }

        tables.start(tag.name, edit text)
        if tag.name == "br" { text.push('\n') } else { add_break(edit text, tag.name) }
        if style.position is not none { add_space(edit text) }
      }
      :end(name) => {
        tables.end(name, edit text)
        add_break(edit text, name)
      }
      :text(words) if at >= preformatted_until and words.trim().is_empty() => {
        if not words.is_empty() { add_space(edit text) }
      }
      :text(words) => {
        shown = if at < preformatted_until {
          words
        } else {
          words.replace("\r", " ").replace("\n", " ")
        }

        text.add(if at < struck_until { struck_out(shown) } else { shown })
      }
      :comment(_) => {}
    }
  }

  tables.end_all(edit text)
  text
}

type Row {
  starts: List<Size> = [],  // where each cell begins in the text so far
  has_gap: Bool = false,    // a cell of spaces was left out
}

// The row that's open, and the rows of the tables around it.
type Tables { row: Row = Row {}, outer: List<Row> = [] }

// A cell's or a row's end tag may be left out, so the next one's start ends it.
fn Tables.start(edit self, name: Str, edit text: Text) {
  match name {
    "table" => @outer.push(replace(edit @row, Row {}))
    "tr" => @row.end(edit text)
    "td" | "th" => {
      @row.end_cell(edit text)
      @row.starts.push(text.size)
    }
    else => {}
  }
}

fn Tables.end(edit self, name: Str, edit text: Text) {
  if name is "tr" | "table" { @row.end(edit text) }
  if name == "table" and @outer.pop() is some(around) { @row = around }
}

fn Tables.end_all(edit self, edit text: Text) {
  while not @row.starts.is_empty() or not @outer.is_empty() { @end("table", edit text) }
}

// A cell of spaces is beside the others' lines, so it's a blank line only if its whole row is.
fn Row.end_cell(edit self, edit text: Text) {
  start = @starts.last() else return
  cell = text[start..]
  if cell.has('\n') or not cell.is_blank() or cell.trim().is_empty() { return }

  text.truncate(start)
  @has_gap = true
}

fn Row.end(edit self, edit text: Text) {
  @end_cell(edit text)
  Row { starts, has_gap } = replace(edit self, Row {})
  if has_gap and text.size == starts[0] { text.push('\n') }

  cells = List.filled_by(starts.size, at => text[starts[at]..(starts.get(at + 1) else text.size)])
  lines = rows.as_lines(cells) else return
  text.truncate(starts[0])
  end_line(edit text)
  text.add(lines)
}

fn read_styles(tokens: [html.Token]) -> StyleSheet {
  var sheet = StyleSheet(), is_in_style = false
  for token in tokens {
    if token is :text(css) {
      if is_in_style { sheet.add(css) }
    } else {
      is_in_style = token is :start(tag) and tag.name == "style"
    }
  }

  sheet
}

fn style_of(tag: html.Tag, sheet: StyleSheet) -> Style {
  from_sheet = sheet.style_for(tag.name, tag.get("class") else "")
  appearance.read_style(tag.get("style") else "", tag.get("hidden"), from_sheet)
}

fn is_struck(tag: html.Tag, style: Style) -> Bool {
  tag.name is "s" | "del" | "strike" or style.is_struck
}

fn is_hidden(tag: html.Tag, style: Style) -> Bool {
  tag.name is "script" | "style" | "title" or style.is_displayed == false or style.is_invisible
}

// Mail programs mark their quotations of earlier mail. Any other blockquote may be just an indent.
fn is_quote(tag: html.Tag) -> Bool {
  tag.name == "blockquote"
    and (tag.get("type") == "cite" or (tag.get("class") else "").words().has("gmail_quote"))
}

// For each token that starts an element, returns the position of the one that ends it, if any does.
fn find_ends(tokens: [html.Token]) -> List<Size?> {
  var ends = List<Size?>(), unclosed = Map<Text, List<Size>>()
  for at, token in tokens {
    ends.push(none)
    match token {
      :start(tag) if html.is_void(tag.name) => ends[at] = at
      :start(tag) => unclosed.get_or_insert(tag.name, []).push(at)
      :end(name) => if unclosed.get_or_insert(name, []).pop() is some(start) { ends[start] = at }
      :text(_) | :comment(_) => {}
    }
  }

  ends
}

fn add_break(edit text: Text, tag_name: Str) {
  match tag_name {
    // A footnote's number isn't part of the number before it.
    "td" | "th" | "sup" | "sub" => add_space(edit text)
    "p" | "pre" | "table" | "ul" | "ol" | "dl" | "blockquote" | "hr" => end_paragraph(edit text)
    "h1" | "h2" | "h3" | "h4" | "h5" | "h6" => end_paragraph(edit text)
    else => if appearance.separates_words(tag_name) { end_line(edit text) }
  }
}

fn end_paragraph(edit text: Text) {
  end_line(edit text)
  add_paragraph_edge(edit text)
}

fn end_line(edit text: Text) {
  if not is_at_line_start(text) { text.push('\n') }
}

// A page's own spaces show no line by themselves, so they never begin one. A no-break space does.
fn add_space(edit text: Text) {
  if not is_at_line_start(text) { text.push(' ') }
}

fn is_at_line_start(text: Str) -> Bool { text.is_empty() or text.ends_with("\n") }
