import ./helpers { machine_with, pool_of, two_tags }

// A CLASH line after its names, when four letters of each tag are read.
fn details(first: Str, second: Str) -> Text {
  pool = pool_of(["a {first} 1", "b {second} 1"])
  clash_line(pool[0], pool[1], two_tags(4, 0, 4, 1)).trim_prefix("CLASH a b ").trim_suffix("\n")
}

test details {
  "ACGT+CCCC", "ACGT+CCCC"   => "cause=identical distance=0+0 read=ACGT+CCCC"
  "ACGT", "ACGT"             => "cause=identical distance=0+0 read=ACGT+AAAA"
  "ACGTA+CCCC", "ACGTC+CCCC" => "cause=shortened distance=0+0 read=ACGT+CCCC"
  "ACGT+CCCCC", "ACGT+CCGGG" => "cause=shortened distance=0+2 read=ACGT+CCCG"
  "ACGTA+CCCC", "ACGTC"      => "cause=shortened distance=0+0 read=ACGT+CCCC"
  "ACGT", "ACGT+CC"          => "cause=tag2-missing distance=0+0 read=ACGT+CCAA"
  "ACGT+CCCCC", "ACGT+CCCGG" => "cause=similar distance=0+1 read=ACGT+CCCC"
  "ACG", "ACGT"              => "cause=similar distance=0+0 read=ACGT+AAAA"
}

test "a sheet cuts each tag to its own length, and leaves a missing Index2 empty" {
  pool = pool_of(["a AAAAA+CCCCC 1", "b AAAA+GG 2", "c AAAA 3", "d AAAA+CCCT 4"])
  plan = plans.first_fit(pool, two_tags(4, 1, 3, 0), machine_with(2, 10))
  expect sheet(plan, :final) == """
    [Header]
    Status,final
    TagLength,4
    Mismatches,1
    Tag2Length,3
    Mismatches2,0
    Tag2Direction,forward
    [Data]
    Lane,Sample_ID,Index,Index2,Reads
    1,a,AAAA,CCC,1
    1,b,AAAA,GG,2
    2,c,AAAA,,3
    [Returned]
    Reason,Sample_ID,Clashes_With
    tag-clash,d,a
    OK final lanes=2 placed=3 returned=1

    """
}

test "an even sheet cuts each column of each lane by itself, and nothing else" {
  pool = pool_of([
    "a AAAAAA+CCCCC 1",
    "b CCC+GGGG 2",
    "c GGGGG+TT 3",
    "d TTTTTT+ACGT 5",
    "e ACGTAC 5",
    "f A 11",
  ])
  plan = plans.first_fit(pool, two_tags(5, 0, 4, 0), machine_with(3, 10))
  rows = "1,a,AAAAA,CCCC,1\n1,b,CCC,GGGG,2\n1,c,GGGGG,TT,3\n2,d,TTTTT,ACGT,5\n2,e,ACGTA,,5\n"
  even_rows = "1,a,AAA,CC,1\n1,b,CCC,GG,2\n1,c,GGG,TT,3\n2,d,TTTTT,,5\n2,e,ACGTA,,5\n"
  expect sheet(plan, :final).contains(rows)
  expect sheet(plan, :final, :even) == sheet(plan, :final).replace(rows, even_rows)
}
