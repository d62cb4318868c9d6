// Turns an HTML body into the lines that a reader sees.
import html
import html/appearance { Style, StyleSheet }
import ./values { strike_mark }

pub fn to_text(page: Str, with_quotes: Bool = false) -> Text {
  tokens = html.tokens(page)
  sheet = read_styles(tokens)
  ends = find_ends(tokens)
  var text = "", hidden_until = 0, struck_until = 0, preformatted_until = 0
  for at, token in tokens {
    if at < hidden_until { continue }

    match token {
      :start(tag) => {
        style = style_of(tag, sheet)
        if at >= struck_until and is_struck(tag, style) { struck_until = ends[at] else tokens.size }

        // A quotation parts the lines around it, even if it's left out.
        if is_quote(tag) { add_break(edit text, tag.name) }
        if is_hidden(tag, style) or (is_quote(tag) and not with_quotes) {
          if ends[at] is some(end) {
            hidden_until = end + 1
            continue
          }

          // With no end tag it's unclear how much is hidden, so nothing more is believed.
          struck_until = tokens.size
        }

        if at >= preformatted_until and (style.keeps_line_breaks else (tag.name == "pre")) {
          preformatted_until = ends[at] else tokens.size
        }

        if tag.name == "br" { text.push('\n') } else { add_break(edit text, tag.name) }
        if style.position is not none { text.push(' ') }
      }
      :end(name) => add_break(edit text, name)
      :text(words) => {
        shown = if at < preformatted_until {
          words
        } else {
          words.replace("\r", " ").replace("\n", " ")
        }

        text.add(if at < struck_until { struck_out(shown) } else { shown })
      }
      :comment(_) => {}
    }
  }

  text
}

fn read_styles(tokens: [html.Token]) -> StyleSheet {
  var sheet = StyleSheet(), is_in_style = false
  for token in tokens {
    if token is :text(css) {
      if is_in_style { sheet.add(css) }
    } else {
      is_in_style = token is :start(tag) and tag.name == "style"
    }
  }

  sheet
}

fn style_of(tag: html.Tag, sheet: StyleSheet) -> Style {
  from_sheet = sheet.style_for(tag.name, tag.get("class") else "")
  appearance.read_style(tag.get("style") else "", tag.get("hidden"), from_sheet)
}

fn is_struck(tag: html.Tag, style: Style) -> Bool {
  tag.name is "s" | "del" | "strike" or style.is_struck
}

fn is_hidden(tag: html.Tag, style: Style) -> Bool {
  tag.name is "script" | "style" | "title" or style.is_displayed == false or style.is_invisible
}

// Mail programs mark their quotations of earlier mail. Any other blockquote may be just an indent.
fn is_quote(tag: html.Tag) -> Bool {
  tag.name == "blockquote"
    and (tag.get("type") == "cite" or (tag.get("class") else "").words().has("gmail_quote"))
}

// For each token that starts an element, returns the position of the one that ends it, if any does.
fn find_ends(tokens: [html.Token]) -> List<Size?> {
  var ends = List<Size?>(), unclosed = Map<Text, List<Size>>()
  for at, token in tokens {
    ends.push(none)
    match token {
      :start(tag) if html.is_void(tag.name) => ends[at] = at
      :start(tag) => unclosed.get_or_insert(tag.name, []).push(at)
      :end(name) => if unclosed.get_or_insert(name, []).pop() is some(start) { ends[start] = at }
      :text(_) | :comment(_) => {}
    }
  }

  ends
}

fn struck_out(words: Str) -> Text {
  var marked = ""
  for c in words.chars {
    marked.push_char(c)
    if not c.is_space() { marked.add(strike_mark) }
  }

  marked
}

fn add_break(edit text: Text, tag_name: Str) {
  match tag_name {
    // A footnote's number isn't part of the number before it.
    "td" | "th" | "sup" | "sub" => text.push(' ')
    "p" | "pre" | "table" | "ul" | "ol" | "dl" | "blockquote" | "hr" => text.add("\n\n")
    "h1" | "h2" | "h3" | "h4" | "h5" | "h6" => text.add("\n\n")
    else => if appearance.separates_words(tag_name) {
      last_line = text.cut_last('\n').1 else text
      if not last_line.is_blank() { text.push('\n') }
    }
  }
}
