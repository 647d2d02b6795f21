fn shop(search_ceiling: Rate? = none) -> Budget {
  search = Budget("search", Limits { ceiling: search_ceiling }, [])
  Budget("shop", Limits { ceiling: 100 }, [Budget("pay", Limits {}, []), search])
}

fn demands(pay: Rate, search: Rate) -> Demands {
  Map.of_pairs([("shop/pay", [pay]), ("shop/search", [search])])
}

test "a parent's demand is its children's, and its ceiling limits what it can use" {
  load = Load.of(shop(), demands(30, 200), 0)
  expect load.children.map(child => child.demand) == [30, 200]
  expect (load.demand, load.usable) == (230, 100)
}

test "a child's ceiling limits what its parent can use" {
  load = Load.of(shop(search_ceiling: 20), demands(30, 200), 0)
  expect (load.demand, load.usable) == (230, 50)
}

test "a missing demand isn't taken for 0" {
  expect Load.of(shop(), Map.of_pairs([("shop/pay", [1])]), 0) fails :no_demand("shop/search")
}

test "a total that's too large to count is refused" {
  expect Load.of(shop(), demands(Int.max_value(), 0), 0).demand == Int.max_value()
  expect Load.of(shop(), demands(Int.max_value(), 1), 0) fails :too_much_demand("shop")
}
