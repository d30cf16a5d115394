// Groups neighboring heights that have the same kind of finding.
import ./hardware { gate_meters }
import ./layers { Finding, faint_layer_gates }

// The gates above this are only recorded so that a layer near it has something to be compared with.
pub const reported_gates = 18_000 / gate_meters

pub table Kind | label: Str {
  clear        | "clear"
  faint_layer  | "faint layer"
  cloud        | "cloud"
  unseen       | "unseen"
  shadowed     | "unseen"
}

pub fn kind_of(finding: Finding) -> Kind {
  match finding {
    :clear => :clear
    :faint_layer(_) => :faint_layer
    :cloud => :cloud
    :unseen => :unseen
    :shadowed => :shadowed
  }
}

// The findings from `start` up to `end`, which isn't included.
pub data Band { start: Int, end: Int, kind: Kind }

spec fn is_faithful(band: Band, findings: [Finding]) -> Bool {
  0 <= band.start < band.end <= findings.size
    and every at in band.start..band.end { kind_of(findings[at]) == band.kind }
}

// The bands go from the ground to `end`, with no gap or overlap.
spec fn covers(bands: [Band], end: Int) -> Bool {
  (bands.last()?.end else 0) == end and every at, band in bands {
    band.start == if at == 0 { 0 } else { bands[at - 1].end }
  }
}

pub fn group(findings: [Finding]) -> List<Band> {
  // No height is left out, and none is put in a band of another kind.
  claim covers(result, findings.size)
  claim every band in result { is_faithful(band, findings) }

  // Nor is a run of one kind split between two bands.
  claim every at in 1..result.size { result[at - 1].kind != result[at].kind }

  var bands = List<Band>()
  for at, finding in findings {
    kind = kind_of(finding)
    if bands.last()?.kind == kind {
      bands[bands.size - 1].end = at + 1
    } else {
      bands.push(Band { start: at, end: at + 1, kind })
    }
  }

  bands
}

// A search of only some of the shots gives a layer rough edges. Returns such a layer's start and
// end, without any fringe of under 300 m around what the findings already have of it.
pub fn without_fringes(start: Int, end: Int, findings: [Finding]) -> (Int, Int) {
  found = findings[start..end]
  first = found.find_where(finding => finding.is_layer()) else return (start, end)
  last = found.find_last_where(finding => finding.is_layer()) else first
  (below, above) = (first, found.size - 1 - last)
  (
    if below < faint_layer_gates { start + below } else { start },
    if above < faint_layer_gates { end - above } else { end },
  )
}
