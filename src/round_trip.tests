import ./made_up

// The claims are about calls that return, so this shows that an ordinary one does.
test "a marked line is sent, with errors at the top and none below" {
  var line = List<Trace>()
  for number, samples in made_up.layers(12, 40, 1.5) {
    line.push(Trace {
      header: made_up.header(number, 40, if number == 5 { "cairn" } else { "" }),
      samples,
    })
  }

  home = send(line, 40, [25, 0])
  expect home != line
  for number, trace in line {
    expect home[number].header == trace.header
    expect home[number].samples[32..] == trace.samples[32..]
  }
}
