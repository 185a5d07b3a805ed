import ./helpers/sketch { search }

fn covered(calls: Str) -> Coverage { report(search("", calls))[0] }

test "a sector with no names is unexplored, and one source gives no estimate" {
  expect covered("a>").status == :unexplored and covered("a>a").status == :unexplored
  expect covered("a>xyz a>xyz").estimate is none
}

test "unheard names are estimated from those heard once and twice" {
  found = covered("a>stuvxx b>wxy c>xyz")
  expect found.tally == Tally {
    sources: 3,
    chains: 3,
    names: 8,
    heard_once: 6,
    heard_twice: 1,
    heard_across_chains: 2,
  }

  // 6 × 5 / (2 × 2) is 7.5.
  expect found.estimate == Estimate { unheard_names: 8, percent_heard: 50 }
}

test "independent sources who repeat each other cover a sector" {
  expect covered("a>vwx b>wxy c>xyz d>yzv e>zvw").status == :well_covered
  expect covered("a>vwx b>wxy c>xyz d>yzv").shortfalls == [:few_sources]
  expect covered("a>wx b>wx c>yz d>yz e>zw").shortfalls == [:few_names]
}

test "80% of the names is enough, and less isn't" {
  expect covered("a>uvwxyzqp b>uvw c>xyz d>uvwxyz e>o").estimate?.percent_heard == 75
  expect covered("a>uvwxyzqp b>uvw c>xyz d>uvwxyz e>o").shortfalls == [:many_unheard]
  expect covered("a>rstuvwxyzqp b>rstuvw c>xyz d>rstuvwxyz e>o").estimate?.percent_heard == 80
  expect covered("a>rstuvwxyzqp b>rstuvw c>xyz d>rstuvwxyz e>o").status == :well_covered
}

const one_chain = "a>bcdef b>acdef c>abdef d>abcef e>abcdf f>abcde"

test "one chain never covers a sector, however much it repeats itself" {
  expect covered(one_chain).estimate?.percent_heard == 100
  expect covered(one_chain).shortfalls == [:single_chain, :little_overlap]
}

test "a source who has only named themselves hasn't begun a second chain" {
  calls = "a>pqrst p>pqrst q>pqrst r>pqrst s>pqrst"
  expect covered(calls).shortfalls == [:single_chain, :little_overlap]
  expect covered("{each("p>", "p>p", "p>pp")} {calls}") == covered(calls)
}

test "a second chain has to confirm half of the names" {
  expect covered("{one_chain} z>ab").shortfalls == [:little_overlap]
  expect covered("{one_chain} z>abc").status == :well_covered
}

test "a name counts in the sector where the source placed it" {
  var work = search("", "a>xy")
  work.sectors.push("rail")
  work.calls[0].suggestions[1].sector = 1
  expect report(work).map(found => found.tally.names) == [1, 1]
}
