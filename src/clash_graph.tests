import ./helpers { one_tag }
import ./judge
import ./tags

test "a sample's set has just the others that it clashes with" {
  settings = one_tag(4, 1)
  pool = List.filled_by(each(0, 1, 64, 130), i => Sample {
    name: "s{i}",
    tag: tags.parse(judge.spelling(i * 7 % 256, 4)) else panic("not a tag"),
    reads: 1,
  })

  for at, others in of(pool, settings) {
    expect others.list() == List.filled_by(pool.size, other => other).filter(other => {
      other != at and samples.clash(pool[at], pool[other], settings)
    })
  }
}
