// One mail may give a notice several times: in plain text and in HTML, in a cover note and in a
// sheet, or in a quotation. These decide which of those findings count.
import engine/notices { Serial }
import ./fields { Finding }

// Which notice a finding is, as far as that could be read.
data NoticeId { exchange: Text?, serial: Serial? }

fn id_of(finding: Finding) -> NoticeId {
  NoticeId { exchange: finding.exchange, serial: finding.notice?.serial }
}

fn ids_where(found: [Finding], is_wanted: fn(Finding) -> Bool) -> Set<NoticeId> {
  Set.of(found.filter_map(each => if is_wanted(each) { id_of(each) } else { none }))
}

// What a notice says apart from its dates.
data Heading { id: NoticeId, replaces: List<Serial> }

fn heading_of(finding: Finding) -> Heading {
  Heading { id: id_of(finding), replaces: finding.notice?.replaces else [] }
}

// An exchange and a serial by themselves just announce the notice that comes with them.
pub fn without_bare_headings(found: [Finding]) -> List<Finding> {
  announced = ids_where(found, each => not each.is_bare_heading())
  found.filter(each => not (each.is_bare_heading() and announced.has(id_of(each))))
}

// A body often gives just the exchange, serial and replacements of a notice that says more
// elsewhere in its message. That isn't a second version, even if the rest can't be read.
pub fn without_cover_notes(in_body: [Finding], elsewhere: [Finding]) -> List<Finding> {
  headings = Set.of(elsewhere.filter(each => not each.is_dateless()).map(each => heading_of(each)))
  in_body.filter(each => not (each.is_dateless() and headings.has(heading_of(each))))
}

// What one text was found to hold. `with_quotations` is empty unless it had to be read again with
// its HTML quotations, and all that's found that way counts as quoted.
pub data Reading { own: List<Finding>, with_quotations: List<Finding> = [] }

// Some mail programs forward a message by quoting it.
pub fn Reading.findings(take self) -> List<Finding> {
  if @own.is_empty() { @with_quotations } else { @own }
}

// A body usually comes in plain text and in HTML, and either may say what the other doesn't.
pub fn merge_forms(plain: [Finding], take page: Reading) -> List<Finding> {
  // A mail program may mark its quotation in just one of the two.
  quoted = only_quoted(plain).union(only_quoted(page.own)).union(only_quoted(page.with_quotations))

  in_html = page.findings()
  added = only_in_html(plain, in_html)
  var findings =
    without_cover_notes(with_reasons_of(in_html, plain), added) + without_cover_notes(added, plain)
  for edit finding in findings {
    if quoted.has(id_of(finding)) { finding.is_quoted = true }
  }

  findings
}

// A page's layout may garble a notice that's whole in the plain text, so that isn't held against
// it.
fn only_in_html(plain: [Finding], in_html: [Finding]) -> List<Finding> {
  repeats = Set.of(plain.map(each => substance(each)))
  whole = ids_where(plain, each => each.has_changes())
  in_html.filter(each => {
    is_garbled = each.flaw is some(:invalid(_))
      and if each.notice is none { not whole.is_empty() } else { whole.has(id_of(each)) }
    not is_garbled and not repeats.has(substance(each))
  })
}

fn substance(finding: Finding) -> Finding {
  Finding { ..finding.without_reasons(), is_quoted: false }
}

// Plain text can't show that a reason is struck out, and may render the same one differently. So if
// the page has reasons for a notice, they take the place of the plain text's.
fn with_reasons_of(in_html: [Finding], plain: [Finding]) -> List<Finding> {
  var shown = in_html
    .filter(each => each.has_struck_reason or not each.explanations.is_empty())
    .group_by(each => id_of(each))

  var findings = copy plain
  for edit finding in findings {
    if not finding.has_changes() { continue }
    edit twins = shown.get(id_of(finding)) else continue

    // If the text repeats the notice, it's enough for one copy to have them.
    finding.explanations = replace(edit twins, []).flat_map(twin => twin.explanations)
  }

  findings
}

// Returns which notices a text quotes and doesn't also give itself, by more than a heading.
fn only_quoted(found: [Finding]) -> Set<NoticeId> {
  own = ids_where(found, each => not each.is_quoted and not each.is_bare_heading())
  ids_where(found, each => each.is_quoted).difference(own)
}
