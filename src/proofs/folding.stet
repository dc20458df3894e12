// Why folding loses nothing.
part of folding

proof fn stretches_rise(stretches: [Stretch]) {
  require is_unbroken(stretches)
  claim every j in 0..stretches.size {
    every i in 0..j { stretches[i].to <= stretches[j].from }
  }
}

proof fn every_chainage_has_a_stretch(stretches: [Stretch]) {
  require is_unbroken(stretches)
  claim every chainage in stretches[0].from..stretches[stretches.size - 1].to {
    any stretch in stretches { stretch.from <= chainage < stretch.to }
  }

  if stretches.size > 1 {
    every_chainage_has_a_stretch(stretches[..stretches.size - 1])
  }
}
