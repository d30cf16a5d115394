table finding_for(letter: u8) -> Finding {
  '.'  => :clear
  'f'  => :faint_layer(2.0)
  'c'  => :cloud
  's'  => :shadowed
  else => :unseen
}

// Each period is 10 shots, and is drawn with a letter for each height from `base` up.
fn layers_after(periods: [Text], base: Int = 0) -> List<Layer> {
  var history = History()
  for index, letters in periods {
    findings = List.filled_by(700, at => finding_for(letters.get(at - base) else '.'))
    history.add(10 * index + 1, 10 * index + 10, findings)
  }

  history.layers()
}

fn fates(periods: [Text]) -> List<Fate> { layers_after(periods).map(layer => layer.sighting.fate) }

test "a layer is gone once each of its heights has been clear, even in different periods" {
  expect fates(["ff", ".?", "?."]) == [:gone]
  expect fates(["ff", "..", "??"]) == [:gone]
  expect fates(["ff", ".?", ".?"]) == [:hidden]
}

test "unseen air, a shadow and the other kind of layer aren't clear" {
  expect fates(["f", each("?", "s")]) == [:hidden]
  expect fates(["f", "c"]) == [:hidden, :still_there]
  expect fates(["c", "f"]) == [:still_there, :hidden]
}

test "clear air only counts after the layer was last at that height" {
  expect fates([".", "f", "?"]) == [:hidden]
  expect fates(["f", ".", "f", "?"]) == [:hidden]
  expect fates(["f.", ".f", "??"]) == [:hidden]
}

test "heights that are out of range have no row, and keep none from being gone" {
  expect layers_after(["ff"], base: 600) == []
  expect layers_after(["ff", ".f"], base: 599) == [
    Layer {
      band: Band { start: 599, end: 600, kind: :faint_layer },
      sighting: Sighting { first_shot: 1, last_shot: 10, fate: :gone },
    },
  ]
}

// The ticket's rules, worked out from all of the periods at once.
fn slow_layers(periods: [Text], heights: Int) -> List<Layer> {
  var rows = List<Layer>()
  for start in reverse 0..heights {
    for (kind, letter) in [(Kind.faint_layer, u8('f')), (Kind.cloud, u8('c'))] {
      ever = List.filled_by(heights + 1, at => periods.any(period => period.get(at) == letter))
      if not ever[start] or ever.get(start - 1) == true { continue }
      end = start + (ever[start..].find(false) else panic("the last is false"))
      had = periods.map(period => period[start..end].has(letter))
      first = had.find(true) else panic("no period had it")
      last = had.find_last_where(has_it => has_it) else first
      var is_all_cleared = true
      for at in start..end {
        latest = periods.find_last_where(period => period[at] == letter) else panic("never")
        if not periods[latest..].any(period => period[at] == '.') { is_all_cleared = false }
      }

      fate: Fate = if last == periods.size - 1 {
        :still_there
      } else if is_all_cleared {
        :gone
      } else {
        :hidden
      }

      sighting = Sighting { first_shot: 10 * first + 1, last_shot: 10 * last + 10, fate }
      rows.push(Layer { band: Band { start, end, kind }, sighting })
    }
  }

  rows
}

table letter_for(kind: Kind) -> Str {
  :clear       => "."
  :faint_layer => "f"
  :cloud       => "c"
  :unseen      => "?"
  :shadowed    => "s"
}

type Tables = List<[Kind; 6]> where it.size <= 6

test "the layers are those that a slow model finds" (tables: Tables) {
  periods: List<Text> = tables.map(kinds => kinds.map(kind => letter_for(kind)).join(""))
  expect layers_after(periods) == slow_layers(periods, 6)
}
