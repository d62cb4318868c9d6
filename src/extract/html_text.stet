// Turns an HTML body into the lines that a reader sees, for mail that has no plain text.
import html
import html/appearance { Style, StyleSheet }
import ./values { strike_mark }

pub fn to_text(page: Str) -> Text {
  tokens = html.tokens(page)
  sheet = read_styles(tokens)
  var text = "", is_hidden = false, is_preformatted = false, struck_until = 0
  for at, token in tokens {
    match token {
      :start(tag) => {
        if tag.name is "script" | "style" | "title" { is_hidden = true }
        if tag.name == "pre" { is_preformatted = true }
        if tag.name == "br" { text.push('\n') } else { add_break(edit text, tag.name) }
        if at >= struck_until and is_struck(tag, style_of(tag, sheet)) {
          struck_until = find_end(tokens, at, tag.name) else tokens.size
        }
      }
      :end(name) => {
        if name is "script" | "style" | "title" { is_hidden = false }
        if name == "pre" { is_preformatted = false }
        add_break(edit text, name)
      }
      :text(words) => if not is_hidden {
        shown = if is_preformatted { words } else { words.replace("\r", " ").replace("\n", " ") }
        text.add(if at < struck_until { struck_out(shown) } else { shown })
      }
      :comment(_) => {}
    }
  }

  text
}

fn read_styles(tokens: [html.Token]) -> StyleSheet {
  var sheet = StyleSheet(), is_in_style = false
  for token in tokens {
    if token is :text(css) {
      if is_in_style { sheet.add(css) }
    } else {
      is_in_style = token is :start(tag) and tag.name == "style"
    }
  }

  sheet
}

fn style_of(tag: html.Tag, sheet: StyleSheet) -> Style {
  from_sheet = sheet.style_for(tag.name, tag.get("class") else "")
  appearance.read_style(tag.get("style") else "", tag.get("hidden"), from_sheet)
}

fn is_struck(tag: html.Tag, style: Style) -> Bool {
  tag.name is "s" | "del" | "strike" or style.is_struck
}

// Returns the position of the end tag of the element that starts at `start`.
fn find_end(tokens: [html.Token], start: Size, name: Str) -> Size? {
  if html.is_void(name) { return start }

  var depth = 0
  for at in start..tokens.size {
    match tokens[at] {
      :start(tag) if tag.name == name => depth += 1
      :end(ended) if ended == name => depth -= 1
      else => {}
    }

    if depth == 0 { return at }
  }

  none
}

fn struck_out(words: Str) -> Text {
  var marked = ""
  for c in words.chars {
    marked.push_char(c)
    if not c.is_space() { marked.add(strike_mark) }
  }

  marked
}

fn add_break(edit text: Text, tag_name: Str) {
  match tag_name {
    "td" | "th" => text.push(' ')
    "div" | "tr" | "li" => {
      last_line = text.cut_last('\n').1 else text
      if not last_line.is_blank() { text.push('\n') }
    }
    "p" | "pre" | "table" | "ul" | "ol" | "blockquote" | "hr" => text.add("\n\n")
    "h1" | "h2" | "h3" | "h4" | "h5" | "h6" => text.add("\n\n")
    else => {}
  }
}
