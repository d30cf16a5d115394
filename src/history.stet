// Follows the layers from one period's table to the next, in the same memory however many there
// are.
import ./bands { Band, Kind, kind_of, reported_gates }
import ./layers { Finding }

pub table Fate | label: Str {
  still_there  | "still there"
  gone         | "no longer found"
  hidden       | "hidden"
}

// When a kind of layer was found at one height, or at any of several, and what has become of it.
pub data Sighting { first_shot: Int, last_shot: Int, fate: Fate }

pub data Layer { band: Band, sighting: Sighting }

// The sightings of one kind of layer, for each height that a table has.
type Trail { kind: Kind, sightings: [Sighting?; reported_gates] = [none; reported_gates] }

fn Trail.add(edit self, first_shot: Int, last_shot: Int, findings: [Finding]) {
  for at in 0..reported_gates {
    if kind_of(findings[at]) == @kind {
      since = @sightings[at]?.first_shot else first_shot
      @sightings[at] = Sighting { first_shot: since, last_shot, fate: :still_there }
    } else if edit @sightings[at] is some(sighting) {
      is_gone = findings[at] is :clear or sighting.fate == :gone
      sighting.fate = if is_gone { :gone } else { :hidden }
    }
  }
}

// Returns each unbroken stretch of heights that ever had this kind of layer, from the ground up.
fn Trail.layers(self) -> List<Layer> {
  var stretches = List<Layer>()
  for at, height in @sightings {
    sighting = height else continue
    if stretches.last()?.band.end == at {
      edit layer = stretches[stretches.size - 1]
      layer.band.end = at + 1
      layer.sighting = joined(layer.sighting, sighting)
    } else {
      stretches.push(Layer { band: Band { start: at, end: at + 1, kind: @kind }, sighting })
    }
  }

  stretches
}

fn joined(one: Sighting, other: Sighting) -> Sighting {
  Sighting {
    first_shot: min(one.first_shot, other.first_shot),
    last_shot: max(one.last_shot, other.last_shot),
    fate: fate_of_both(one.fate, other.fate),
  }
}

table fate_of_both(one: Fate, other: Fate) -> Fate {
  :still_there | _            => :still_there
  _            | :still_there => :still_there
  :gone        | :gone        => :gone
  _            | _            => :hidden
}

pub type History { faint: Trail, cloud: Trail }

pub fn History.new() -> History {
  History { faint: Trail { kind: :faint_layer }, cloud: Trail { kind: :cloud } }
}

// Adds the findings of the next period, which had these shots.
pub fn History.add(edit self, first_shot: Int, last_shot: Int, findings: [Finding]) {
  claim never allocates

  @faint.add(first_shot, last_shot, findings)
  @cloud.add(first_shot, last_shot, findings)
}

// The highest base comes first, and on a tie the faint layer does.
pub fn History.layers(self) -> List<Layer> {
  (@faint.layers() + @cloud.layers()).sorted_by(layer => -layer.band.start)
}
