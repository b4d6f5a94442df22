import ./made_up

// The claims are about calls that return, so this shows that an ordinary one does.
test "a marked line is sent, with errors at the top and none below" {
  var line = List<Trace>()
  for number, samples in made_up.layers(12, 40, 1.5) {
    line.push(Trace {
      header: made_up.header(number, 40, if number == 5 { "cairn" } else { "" }),
      samples,
    })
  }

  var kinds = List.filled(12, Kind.sound)
  kinds[3] = :spoiled
  kinds[8] = :burst

  // The errors fall at the burst.
  errors = List.filled_by(12, number => [if number < 8 { MaxError(25) } else { 3 }, 0].list())
  home = send(line, kinds, 40, errors)
  expect home[3] == line[3] and home[7] != line[7] and home[8] != line[8]
  for number, trace in line {
    expect home[number].header == trace.header
    expect home[number].samples[32..] == trace.samples[32..]
    for depth in 0..32 {
      expect (Int(home[number].samples[depth]) - trace.samples[depth]).abs() <= errors[number][0]
    }
  }
}
