import /test/support/kit { nth_tag }
import ./helpers { one_tag, sample_of }

test "a sample's set has just the others that it clashes with" {
  settings = one_tag(4, 1)
  pool = List.filled_by(each(0, 1, 64, 130), i => sample_of("s{i}", nth_tag(i * 7 % 256, 4), 1))
  for at, others in of(pool, settings) {
    expect others.list() == List.filled_by(pool.size, other => other).filter(other => {
      other != at and samples.clash(pool[at], pool[other], settings)
    })
  }
}
