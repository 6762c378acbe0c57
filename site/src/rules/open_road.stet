// Invents the roads beyond the festival. It only proposes wheels, and `deal` decides if they'll do.
import random
import ./cut { Curve, cut }
import ./puzzle { Puzzle, deal }
import ./wedge { Span, Wedge, are_wide, full_turn, millimeter }

// With only a few lengths of edge, many wedges fit side by side, and the road has to choose.
const edge_lengths = [420, 510, 600]
const band = 15 * millimeter
const narrowest = 30
const spare_count = 3

pub fn invent_puzzle(edit rng: random.Rng) -> Puzzle {
  claim result.band == band and are_wide(result.answer.wedges)

  loop {
    spans = invent_spans(6 + rng.below(3), edit rng)
    edges = spans.map(_ => invent_edge(edit rng))
    wheel = List.filled_by(spans.size, at => {
      invent_wedge(spans[at], edges[at], edges[(at + 1) % edges.size], edit rng)
    })

    // A spare has the span of a real wedge, so that adding up degrees doesn't give it away.
    spares = spans[..spare_count].map(span => {
      (from, to) = (invent_edge(edit rng), invent_edge(edit rng))
      invent_wedge(span, from, to, edit rng)
    })

    if deal(wheel, spares, band, edit rng) is some(puzzle) { return puzzle }
  }
}

fn invent_spans(count: Size, edit rng: random.Rng) -> List<Span> {
  claim every span in result { span >= narrowest }

  var spans: List<Span> = List.filled(count, narrowest)
  var left = full_turn - count * narrowest
  while left > 0 {
    share = min(left, 1 + rng.below(20))
    spans[rng.below(count)] += share
    left -= share
  }

  spans
}

fn invent_edge(edit rng: random.Rng) -> Int { edge_lengths[rng.below(edge_lengths.size)] }

// A wedge that's narrow or already steep gets a gentler curve, or the wheel would trip on it.
fn invent_wedge(span: Span, from: Int, to: Int, edit rng: random.Rng) -> Wedge {
  claim result.span() == span

  height = (span * 2 - (to - from).abs() / 4).clamp(15, 110)
  curve: Curve = match rng.below(7) {
    0 => :spiral
    1 | 2 => :bulge(height)
    3 | 4 => :hollow(height)
    5 => :wave(height / 2)
    else => :fin(height * 2 / 3)
  }

  cut(span, from, to, curve)
}
