fn knock_on(surface: Surface, pitch: F64 = 1000.0, pan: F64 = 0.0) -> Knock {
  Knock { at: 0.0, surface, pitch, force: 1.0, pan, face: 0.3 }
}

// Estimates how high a sound is, from how fast its wave moves for its size.
fn brightness(frames: [Frame]) -> F64 {
  var motion = 0.0, energy = 0.0
  for i in 1..frames.size {
    motion += (frames[i].left - frames[i - 1].left).powi(2)
    energy += frames[i].left.powi(2)
  }

  (motion / energy).sqrt()
}

test "a tone is a decaying sine wave" {
  var frames = List.filled(5000, Frame {})
  Tone { hertz: 440.0, level: 0.5, decay: 0.05 }.add_to(edit frames, 0.0)
  for i, frame in frames {
    time = F64(i) / 44_100.0
    expect (frame.left - 0.5 * (-time / 0.05).exp() * (tau * 440.0 * time).sin()).abs() < 1e-9
  }
}

test "a knock in one ear leaves the other silent" {
  surface = each(Surface.all)
  left = render([knock_on(surface, pan: 0.0)])
  right = render([knock_on(surface, pan: 1.0)])
  expect left.all(frame => frame.right == 0.0) and right.all(frame => frame.left == 0.0)
  expect left.map(frame => frame.left) == right.map(frame => frame.right)
}

test "a knock sounds when it's due, and ends without a click" {
  frames = render([Knock { ..knock_on(each(Surface.all)), at: 0.5 }])
  expect frames.find_where(frame => frame.left != 0.0) == 22_051
  expect frames.last_items(50).all(frame => frame.left.abs() < 0.0005)
}

test "tile ticks, carpet thuds, and boards and stairs lie between them" {
  floors = [Surface.carpet, Surface.stairs, Surface.boards, Surface.tile]
  heights = floors.map(floor => brightness(render([knock_on(floor)])))
  expect heights.is_sorted()
  expect heights[3] > 10.0 * heights[0]
}

test "a smaller cube is higher and shorter on every surface" {
  surface = each(Surface.all)
  large = render([knock_on(surface, pitch: 900.0)])
  small = render([knock_on(surface, pitch: 1400.0)])
  expect brightness(small) > brightness(large) and small.size < large.size
}

test "twice the force makes the same sound twice as loud" {
  light = knock_on(each(Surface.all))
  expect render([Knock { ..light, force: 2.0 }]).map(frame => frame.left)
    == render([light]).map(frame => 2.0 * frame.left)
}
