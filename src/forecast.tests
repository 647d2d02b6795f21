import ./budget { Limits }

fn shop() -> Budget {
  search = Budget("search", Limits {}, [Budget("query", Limits {}, [])])
  Budget("shop", Limits {}, [Budget("pay", Limits {}, []), search])
}

// Returns the line and the message with which a forecast is refused.
fn refusal(text: Str) -> Text {
  _ = apply(text, shop()) catch Mistake(e) { return "{e.line else 0}: {e.message}" }
  "accepted"
}

test "lines come in any order, with comments, blank lines and either line ending" {
  load = apply("# Noon\r\n\r\n  shop/search/query\t1_200 # a guess\r\nshop/pay 0", shop())
  expect load.children.map(child => child.demand) == [0, 1200]
}

test "a budget may be a single service" {
  expect apply("api 7\n", Budget("api", Limits {}, [])).demand == 7
}

test "a line has a path and a whole number" {
  expect refusal(each("shop/pay", "shop/pay 1 2")) == "1: expected a service's path and its demand"
  expect refusal("\nshop/pay -1")
    == `2: expected a whole number from 0 to 9223372036854775807, but found "-1"`
}

test "a path names a service that has no children" {
  expect refusal("shop/serch 1") == "1: the budget has no service shop/serch"
  expect refusal("shop/search 1") == "1: shop/search has children, so forecast those instead"
  expect refusal("query 1") == "1: write query with its whole path, as in shop/search/query"
}

test "each such service is forecast exactly once" {
  expect refusal("shop/pay 1\nshop/pay 1") == "2: shop/pay is forecast twice"
  expect refusal("shop/pay 1")
    == "0: shop/search/query has no forecast; write 0 if it gets no traffic"
}

test "the total has to fit" {
  expect refusal("shop/pay 9223372036854775807\nshop/search/query 1")
    == "0: the demand on shop adds up to more than 9223372036854775807"
}
