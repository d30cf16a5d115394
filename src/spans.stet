// Divides the sky into layers and the air between them, by both the whole run and the recent shots.
import ./bands { without_fringes }
import ./layers { Finding, faint_layer_gates }

// The heights from `start` up to `end`, which isn't included. Layers and air take turns.
pub data Span { start: Int, end: Int, is_layer: Bool }

// A height is in a layer if either search found one there, of any kind.
pub fn spans_of(overall: [Finding], recent: [Finding]) -> List<Span> {
  var is_layer = List.filled_by(overall.size, at => overall[at].is_layer() or recent[at].is_layer())

  // Noise can break a piece off the dim top of a cloud, which only the recent shots show.
  spans = runs_in(is_layer)
  for index in 2..spans.size {
    (gap, piece) = (spans[index - 1], spans[index])
    is_narrow = not gap.is_layer and gap.end - gap.start < faint_layer_gates
    if is_narrow and not overall[piece.start..piece.end].any(finding => finding.is_layer()) {
      for at in gap.start..gap.end { is_layer[at] = true }
    }
  }

  runs_in(is_layer)
}

fn runs_in(is_layer: [Bool]) -> List<Span> {
  var spans = List<Span>()
  for run in is_layer.chunks_by(each => each) {
    start = spans.last()?.end else 0
    spans.push(Span { start, end: start + run.size, is_layer: run[0] })
  }

  spans
}

// Returns where this layer begins. The whole run's edge is the truer one, if it has one close by.
pub fn Span.base(self, overall: [Finding]) -> Int { without_fringes(@start, @end, overall).0 }
