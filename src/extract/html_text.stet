// Turns an HTML body into the lines that a reader sees, for mail that has no plain text.
import html
import html/appearance

pub fn to_text(page: Str) -> Text {
  var text = "", is_hidden = false, is_preformatted = false
  for token in html.tokenizer(page) {
    match token {
      :start(tag) => {
        if tag.name is "script" | "style" | "title" { is_hidden = true }
        if tag.name == "pre" { is_preformatted = true }
        if tag.name == "br" { text.push('\n') } else { add_break(edit text, tag.name) }

        // The mark spoils the field, so that a date that was crossed out isn't taken as meant.
        if is_struck(tag) { text.add("[struck out] ") }
      }
      :end(name) => {
        if name is "script" | "style" | "title" { is_hidden = false }
        if name == "pre" { is_preformatted = false }
        add_break(edit text, name)
      }
      :text(words) => if not is_hidden {
        text.add(if is_preformatted { words } else { words.replace("\r", " ").replace("\n", " ") })
      }
      :comment(_) => {}
    }
  }

  text
}

fn is_struck(tag: html.Tag) -> Bool {
  tag.name is "s" | "del" | "strike"
    or appearance.read_style(tag.get("style") else "", none).is_struck
}

fn add_break(edit text: Text, tag_name: Str) {
  match tag_name {
    "td" | "th" => text.push(' ')
    "div" | "tr" | "li" => {
      last_line = text.cut_last('\n').1 else text
      if not last_line.is_blank() { text.push('\n') }
    }
    "p" | "pre" | "table" | "ul" | "ol" | "blockquote" | "hr" => text.add("\n\n")
    "h1" | "h2" | "h3" | "h4" | "h5" | "h6" => text.add("\n\n")
    else => {}
  }
}
