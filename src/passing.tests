import ./helpers { observe }

fn findings_of(sketch: Str) -> List<Finding> {
  sketch.bytes.map(letter => match letter {
    'a' => Finding.faint_layer(2.0)
    's' => :shadowed
    else => :clear
  })
}

fn merged(joined: Str, own: Str) -> List<Finding> {
  var findings = findings_of(joined)
  add_own_layers(edit findings, findings_of(own))
  add_own_shadows(edit findings, findings_of(own))
  findings
}

// A new layer is added however thin it is, and so is the middle of one.
expect merged("....", ".a..") == findings_of(".a..")
expect merged("a..a", "aaaa") == findings_of("aaaa")

// An edge moves by ten gates or more, and only outward.
expect merged(".........a..........", "aaaaaaaaaaaaaaaaaaaa") == findings_of(".........aaaaaaaaaaa")
expect merged("..........a.........", "aaaaaaaaaaaaaaaaaaaa") == findings_of("aaaaaaaaaaa.........")
expect merged("aaaa", ".a..") == findings_of("aaaa")

// A shadow takes the whole of its band, and no other.
expect merged("a.......", "aas.a...") == findings_of("asssa...")

test "no filter sees another sky if the sky is steady" {
  sky = each("", "daylight 1", "ash 660..1620 depth 1.7", "cloud 900..1200 depth 3")
  survey = Survey(observe(sky, each(70, 400)))
  for filter in most_light_first(survey.tally) {
    own = profile.through(survey.tally, filter, survey.fit?.gain)
    expect not shows_another_sky(own, survey.joined)
  }
}
