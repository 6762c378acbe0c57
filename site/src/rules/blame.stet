// Finds a jolt's stretch of rim on the wedges.
import ./jolts { Stretch }
import ./wedge { full_turn }
import ./wheel { Mounted }

// The part of a stretch that's on one wedge, in degrees from that wedge's first edge.
pub data Share { mounted: Mounted, degrees: Stretch }

// The stretch may be in any turn, and may cross from the last wedge to the first.
pub fn shares(wedges: [Mounted], stretch: Stretch) -> List<Share> {
  var all = List<Share>()
  for turn in stretch.first.floor_div(full_turn)..=stretch.last.floor_div(full_turn) {
    for mounted in wedges {
      start = turn * full_turn + mounted.start
      first = max(stretch.first - start, 0)
      last = min(stretch.last - start, mounted.wedge.span() - 1)
      if first <= last {
        all.push(Share { mounted, degrees: Stretch { first, last } })
      }
    }
  }

  all
}

pub fn blamed_wedges(wedges: [Mounted], stretch: Stretch) -> List<Size> {
  var ids = List<Size>()
  for share in shares(wedges, stretch) {
    if not ids.has(share.mounted.id) { ids.push(share.mounted.id) }
  }

  ids
}
