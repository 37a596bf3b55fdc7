// Positions along the timeline, as percentages of its width.
import ../rules/timing { Span, shift_minutes }

pub fn percent(minutes: F64) -> F64 { (minutes * 100.0 / F64(shift_minutes)).round_to(3) }

// A box that covers a span of the timeline.
pub view Stretch(span: Span, children: view() = view() {}, ...div) {
  <div
    style.position="absolute"
    style.left="{percent(F64(span.start))}%"
    style.width="{percent(F64(span.end - span.start))}%"
    ...
  >
    children()
  </div>
}
