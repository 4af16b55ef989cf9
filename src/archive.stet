// Reads the alerts in an mbox archive. separators.stet has the rule for where each one begins.
import ./alert { Alert }
import ./content_length { Coverage }
import ./hiding { HidingPlace }
import ./mail
import ./separators { Piece }

// Both lists are in archive order, and no place is listed twice.
pub data Contents { alerts: List<Alert> = [], hiding_places: List<HidingPlace> = [] }

// `next_chunk` returns the archive a part at a time, and then none. Only one body is in memory at a
// time, and an alert keeps nothing of its body.
pub fn read<E>(next_chunk: fn() -> List<u8>? fails E) -> Contents {
  var pieces = separators.Reader.new(), coverage = Coverage.new(), contents = Contents {}

  // What's covered may not be known until later. An undecided piece waits for that, and so do the
  // pieces after it, since their positions depend on it.
  var waiting = Deque<Summary>()
  while pieces.next(() => next_chunk()) is some(piece) {
    waiting.push_back(summarize(piece, could_be_covered: not coverage.is_settled()))
    coverage.add(piece.end, piece.stated_end)
    if waiting[0] is not :undecided(_) or coverage.is_settled() {
      contents.add_all(edit waiting, coverage)
    }
  }

  contents.add_all(edit waiting, coverage)
  contents
}

// All that's kept of a piece once its bytes are gone. `may_hide` is whether it may hide an alert.
type Summary =
  | alert(Alert, may_hide: Bool)
  | other(may_hide: Bool)  // the folder's own data, or more of a body
  | undecided(Undecided)

// An alert, or else more of a body if a Content-Length turns out to cover `start`.
type Undecided { start: Size, alert: Alert, may_hide_as_alert: Bool, may_hide_as_text: Bool }

fn summarize(piece: Piece, could_be_covered: Bool) -> Summary {
  match piece.role {
    :alert_unless_covered if could_be_covered => :undecided(Undecided {
      start: piece.start,
      alert: mail.read_alert(piece.headers),
      may_hide_as_alert: may_hide_in_body(piece),
      may_hide_as_text: may_hide_as_text(piece),
    })
    :alert | :alert_unless_covered =>
      :alert(mail.read_alert(piece.headers), may_hide_in_body(piece))
    :folder_data => :other(may_hide_in_body(piece))
    :body_text => :other(may_hide_as_text(piece))
  }
}

fn may_hide_in_body(piece: Piece) -> Bool {
  hiding.may_hide_alert(mail.body(piece.bytes, piece.headers))
}

// Here the piece's separator and header are lines of a body too.
fn may_hide_as_text(piece: Piece) -> Bool {
  hiding.may_hide_alert(piece.bytes, follows_from_line: true)
}

// Empties `waiting`.
fn Contents.add_all(edit self, edit waiting: Deque<Summary>, coverage: Coverage) {
  while waiting.pop_front() is some(summary) {
    match take summary {
      :alert(alert, may_hide) => @add_alert(alert, may_hide)
      :other(may_hide) => @add_text(may_hide)
      :undecided(piece) => if coverage.covers(piece.start) {
        @add_text(piece.may_hide_as_text)
      } else {
        @add_alert(take piece.alert, piece.may_hide_as_alert)
      }
    }
  }
}

fn Contents.add_alert(edit self, take alert: Alert, may_hide: Bool) {
  @alerts.push(alert)
  @add_text(may_hide)
}

// Text belongs to the last alert. Only the folder's own data comes before the first.
fn Contents.add_text(edit self, may_hide: Bool) {
  place: HidingPlace = if @alerts.is_empty() { :folder_data } else { :alert(@alerts.size) }
  if may_hide and @hiding_places.last() != place { @hiding_places.push(place) }
}
