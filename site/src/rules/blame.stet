// Finds a jolt's stretches of rim on the wedges.
import ./jolts { Stretch }
import ./wedge { full_turn }
import ./wheel { Mounted }

// The part of a stretch that's on one wedge, in degrees from that wedge's first edge.
pub data Share { mounted: Mounted, degrees: Stretch }

// The stretch may be in any turn, and may cross from the last wedge to the first.
pub fn shares(wedges: [Mounted], stretch: Stretch) -> List<Share> {
  // Every degree of the stretch is in a share of the wedge that it's on.
  claim every degree in stretch.first..=stretch.last { covers(result, wedges, degree) }

  // No share reaches outside its wedge, or outside the stretch.
  claim every share in result { wedges.has(share.mounted) and is_within(share, stretch) }

  var all = List<Share>()
  for turn in stretch.first.floor_div(full_turn)..=stretch.last.floor_div(full_turn) {
    for mounted in wedges {
      invariant every degree in stretch.first..=stretch.last {
        if degree < turn * 360 { covers(all, wedges, degree) }
      }

      start = turn * full_turn + mounted.start
      first = max(stretch.first - start, 0)
      last = min(stretch.last - start, mounted.wedge.span() - 1)
      if first <= last {
        all.push(Share { mounted, degrees: Stretch { first, last } })
      }
    }
  }

  all
}

spec fn covers(found: [Share], wedges: [Mounted], degree: Int) -> Bool {
  every mounted in wedges {
    along = degree.floor_mod(360) - mounted.start
    if 0 <= along < mounted.wedge.radii.size {
      any share in found {
        share.mounted == mounted and share.degrees.first <= along <= share.degrees.last
      }
    }
  }
}

spec fn is_within(share: Share, stretch: Stretch) -> Bool {
  (first, last) = (share.degrees.first, share.degrees.last)
  0 <= first <= last < share.mounted.wedge.radii.size
    and any turn in stretch.first.floor_div(360)..=stretch.last.floor_div(360) {
      stretch.first <= 360 * turn + share.mounted.start + first
        and 360 * turn + share.mounted.start + last <= stretch.last
    }
}

pub fn blamed_wedges(wedges: [Mounted], rim: [Stretch]) -> List<Size> {
  claim every part in rim {
    every share in shares(wedges, part) { result.has(share.mounted.id) }
  }

  claim every id in result {
    any part in rim {
      any share in shares(wedges, part) { share.mounted.id == id }
    }
  }

  var ids = List<Size>()
  for part in rim {
    for share in shares(wedges, part) {
      if not ids.has(share.mounted.id) { ids.push(share.mounted.id) }
    }
  }

  ids
}
