import ./budget { Budget }

// A shop whose search is held back by the ceiling of its only child.
fn allocate_shop(capacity: Rate) -> Allocation {
  pay = Budget("pay", Limits { guarantee: 30 }, [])
  query = Budget("query", Limits { guarantee: 10, ceiling: 20 }, [])
  search = Budget("search", Limits { guarantee: 10, weight: 9 }, [query])
  shop = Budget("shop", Limits { guarantee: 40, ceiling: 100 }, [pay, search])
  demands = Map<Text, List<Rate>>.of_pairs([("shop/pay", [500]), ("shop/search/query", [500])])
  allocate(Load.of(shop, demands, 0), capacity)
}

// Lists what each service is admitted, parents first.
fn admitted_in(allocation: Allocation) -> List<Rate> {
  var all: List<Rate> = [allocation.admitted]
  for child in allocation.children { all.append(admitted_in(child)) }
  all
}

test "spare capacity goes down the tree by weight" {
  expect admitted_in(allocate_shop(50)) == [50, 31, 19, 19]
}

test "capacity that a ceiling further down would strand goes to a sibling" {
  expect admitted_in(allocate_shop(90)) == [90, 70, 20, 20]
}

test "the top ceiling holds however much capacity there is" {
  shop = allocate_shop(Int.max_value())
  expect admitted_in(shop) == [100, 80, 20, 20]
  expect shop.turned_away() == 900
}

test "a shortage cuts guarantees all the way down" {
  expect admitted_in(allocate_shop(20)) == [20, 15, 5, 5]
  expect admitted_in(allocate_shop(0)) == [0, 0, 0, 0]
}

fn shortfall_of(target: Int, demand: Rate, capacity: Rate) -> Rate {
  load = Load.of(Budget("a", Limits { target }, []), Map.of_pairs([("a", [demand])]), 0)
  allocate(load, capacity).shortfall()
}

test "a shortfall is rounded up, and is never below 0" {
  expect [0, 1, 2, 101].map(capacity => shortfall_of(1, 101, capacity)) == [2, 1, 0, 0]
  expect shortfall_of(1, 100, 0) == 1
  expect shortfall_of(0, 100, 0) == 0 and shortfall_of(100, 0, 0) == 0
}

test "the largest demand has an exact shortfall" {
  expect shortfall_of(100, Int.max_value(), 0) == Int.max_value()
  expect shortfall_of(99, Int.max_value(), 0) == 9_131_138_316_486_228_049
}
