import ../../share/units { Minute }
import ./wording

// Says when an opening or a closing was reported, if that was late. The day is named if it isn't
// that of `seen_from`.
pub view LateReport(what: Str, reported: Minute?, seen_from: Minute) {
  if reported is some(at) {
    <p class="late-report">"The {what} was reported at {wording.when(at, seen_from)}."</p>
  }
}
