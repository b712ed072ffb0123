import ./ladder { uncertified }
import ./samples { breeder, certified, foundation, registered }

fn pedigree_of(lots: [List<Cause>]) -> Pedigree {
  var pedigree = Pedigree.new()
  for event, causes in lots {
    pedigree.add_lot(causes.map(cause => Limit { cause, event }))
  }

  pedigree
}

test "each generation is a step lower, until it's uncertified" {
  pedigree =
    pedigree_of([[:received_as(registered)], [:grown_from(0)], [:grown_from(1)], [:grown_from(2)]])
  expect pedigree.ranks == [registered, certified, uncertified, uncertified]
}

test "a blend holds the class of its lowest ingredient" {
  pedigree = pedigree_of([
    [:received_as(breeder)],
    [:received_as(certified)],
    [:received_as(foundation)],
    [:ingredient(0), :ingredient(1), :ingredient(2)],
  ])
  expect pedigree.ranks[3] == certified
}

test "a late finding reaches every descendant, and the next crop in the field" {
  var pedigree = pedigree_of([
    [:received_as(breeder)],
    [:grown_from(0)],
    [:split_from(1)],
    [:grown_from(2)],
    [:ingredient(0), :ingredient(2)],
    [:grown_from(0), :earlier_crop(1, [true, false, false, false])],
  ])
  expect pedigree.ranks == [breeder, foundation, foundation, registered, foundation, foundation]

  pedigree.add_limit(1, Limit { cause: :inspection(registered), event: 6 })
  expect pedigree.ranks == [breeder, registered, registered, certified, registered, registered]
}

test "a better finding doesn't undo a worse one" {
  var pedigree = pedigree_of([[:received_as(breeder)], [:grown_from(0)]])
  pedigree.add_limit(1, Limit { cause: :inspection(certified), event: 2 })
  pedigree.add_limit(1, Limit { cause: :inspection(breeder), event: 3 })
  expect pedigree.ranks[1] == certified
}
