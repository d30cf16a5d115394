// Follows the layers from one period's table to the next, in the same memory however many there
// are.
import ./bands { Band, Kind, kind_of, reported_gates }
import ./layers { Finding }

pub table Fate | label: Str {
  still_there  | "still there"
  gone         | "no longer found"
  hidden       | "hidden"
}

// When a kind of layer was found at one height, or at any of several, and what has become of it.
pub data Sighting { first_shot: Int, last_shot: Int, fate: Fate }

pub data Layer { band: Band, sighting: Sighting }

// The sightings of one kind of layer, for each height that a table has.
type Trail { kind: Kind, sightings: [Sighting?; reported_gates] = [none; reported_gates] }

spec fn Trail.is_gone(self, at: Int) -> Bool { @sightings[at]?.fate == Fate.gone }

fn Trail.add(edit self, first_shot: Int, last_shot: Int, findings: [Finding]) {
  claim @kind == old @kind and every at in 0..reported_gates {
    if @is_gone(at) {
      findings[at] is :clear or ((old self).is_gone(at) and kind_of(findings[at]) != @kind)
    }
  }

  for at in 0..reported_gates {
    if kind_of(findings[at]) == @kind {
      since = @sightings[at]?.first_shot else first_shot
      @sightings[at] = Sighting { first_shot: since, last_shot, fate: :still_there }
    } else if edit @sightings[at] is some(sighting) {
      is_gone = findings[at] is :clear or sighting.fate == :gone
      sighting.fate = if is_gone { :gone } else { :hidden }
    }
  }
}

// Returns each unbroken stretch of heights that ever had this kind of layer, from the ground up.
fn Trail.layers(self) -> List<Layer> {
  claim every layer in result {
    layer.band.kind == @kind
      and if layer.sighting.fate == :gone {
        every at in layer.band.start..layer.band.end { 0 <= at < reported_gates and @is_gone(at) }
      }
  }

  var stretches = List<Layer>()
  for at, height in @sightings {
    sighting = height else continue
    if stretches.last()?.band.end == at {
      edit layer = stretches[stretches.size - 1]
      layer.band.end = at + 1
      layer.sighting = joined(layer.sighting, sighting)
    } else {
      stretches.push(Layer { band: Band { start: at, end: at + 1, kind: @kind }, sighting })
    }
  }

  stretches
}

fn joined(one: Sighting, other: Sighting) -> Sighting {
  Sighting {
    first_shot: min(one.first_shot, other.first_shot),
    last_shot: max(one.last_shot, other.last_shot),
    fate: fate_of_both(one.fate, other.fate),
  }
}

table fate_of_both(one: Fate, other: Fate) -> Fate {
  :still_there | _            => :still_there
  _            | :still_there => :still_there
  :gone        | :gone        => :gone
  _            | _            => :hidden
}

// Some period's table had this height clear, and no later one had this kind of layer there.
spec fn is_seen_clear(tables: [List<Finding>], kind: Kind, at: Int) -> Bool {
  any period in 0..tables.size {
    tables[period].get(at) is some(:clear) and every later in period + 1..tables.size {
      tables[later].get(at) is some(finding) and kind_of(finding) != kind
    }
  }
}

spec fn is_true_to(trail: Trail, tables: [List<Finding>]) -> Bool {
  every at in 0..reported_gates {
    if trail.is_gone(at) { is_seen_clear(tables, trail.kind, at) }
  }
}

pub type History {
  faint: Trail,
  cloud: Trail,
  tables: ProofOnly<List<List<Finding>>> = proof_only([]),
}
  claim is_true_to(@faint, @tables) and is_true_to(@cloud, @tables)

pub fn History.new() -> History {
  History { faint: Trail { kind: :faint_layer }, cloud: Trail { kind: :cloud } }
}

// Adds the findings of the next period, which had these shots.
pub fn History.add(edit self, first_shot: Int, last_shot: Int, findings: [Finding]) {
  claim identical(@tables, old @tables + [copy findings])
  claim never allocates

  @faint.add(first_shot, last_shot, findings)
  @cloud.add(first_shot, last_shot, findings)
  @tables = proof_only(@tables + [copy findings])
}

// The highest base comes first, and on a tie the faint layer does.
pub fn History.layers(self) -> List<Layer> {
  // A layer is never "no longer found" until all of its heights have been seen clear.
  claim every layer in result {
    if layer.sighting.fate == :gone {
      every at in layer.band.start..layer.band.end { is_seen_clear(@tables, layer.band.kind, at) }
    }
  }

  (@faint.layers() + @cloud.layers()).sorted_by(layer => -layer.band.start)
}
