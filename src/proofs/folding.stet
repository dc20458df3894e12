// Why folding loses nothing.
part of folding

proof fn stretches_rise(stretches: [Stretch]) {
  require is_unbroken(stretches)
  claim every j in 0..stretches.size {
    every i in 0..j { stretches[i].to <= stretches[j].from }
  }
}
