import ./budget { Limits }

fn shop() -> Budget {
  search = Budget("search", Limits {}, [Budget("query", Limits {}, [])])
  Budget("shop", Limits {}, [Budget("pay", Limits {}, []), search])
}

// Returns the load at each time.
fn loads(text: Str, budget: Budget) -> List<Load> {
  traffic = parse(text, budget)
  List.filled_by(traffic.time_count(), time => traffic.apply(Size(time), budget))
}

// Returns the line and the message with which a forecast is refused.
fn refusal(text: Str) -> Text {
  _ = loads(text, shop()) catch Mistake(e) { return "{e.line else 0}: {e.message}" }
  "accepted"
}

test "lines come in any order, with comments, blank lines and either line ending" {
  load = loads("# Noon\r\n\r\n  shop/search/query\t1_200 # a guess\r\nshop/pay 0", shop())[0]
  expect load.children.map(child => child.demand) == [0, 1200]
}

test "a budget may be a single service" {
  expect loads("api 7\n", Budget("api", Limits {}, []))[0].demand == 7
}

test "a line has a path and a whole number" {
  expect refusal(each("shop/pay", "shop/pay 1 2")) == "1: expected a service's path and its demand"
  expect refusal("\nshop/pay -1")
    == `2: expected a whole number from 0 to 9223372036854775807, but found "-1"`
}

test "a path names a service that has no children" {
  expect refusal("shop/serch 1") == "1: the budget has no service shop/serch"
  expect refusal("shop/search 1") == "1: shop/search has children, so forecast those instead"
  expect refusal("query 1") == "1: write query with its whole path, as in shop/search/query"
}

test "each such service is forecast exactly once" {
  expect refusal("shop/pay 1\nshop/pay 1") == "2: shop/pay is forecast twice"
  expect refusal("shop/pay 1")
    == "0: shop/search/query has no forecast; write 0 if it gets no traffic"
}

test "the total has to fit" {
  expect refusal("shop/pay 9223372036854775807\nshop/search/query 1")
    == "0: the demand on shop adds up to more than 9223372036854775807"
}

test "the times are taken in the order written, and each has its own numbers" {
  text = "# Night\n\n times:\t23:30 00:00 a_B-1.: # c\r\nshop/search/query 4 5 6\n\nshop/pay 1 2 3"
  expect parse(text, shop()).labels == ["23:30", "00:00", "a_B-1.:"]
  expect loads(text, shop()).map(load => load.children.map(child => child.demand))
    == [[1, 4], [2, 5], [3, 6]]
}

test "a service may be named times, and a label may be times:" {
  budget = Budget("times", Limits {}, [])
  expect parse("times 5", budget).labels == []
  expect parse("times: times:\ntimes 5", budget).labels == ["times:"]
}

test "there's at least one label, and each is well made and different" {
  expect refusal("\ntimes: # 1") == "2: expected a label after times:"
  label = each("a,", "a/b", "é", "5%")
  expect refusal("\ntimes: 1 {label}")
    == "2: a label has only letters, digits, _, -, . and :, but found \"{label}\""
  expect refusal("\ntimes: a A b a") == "2: the time a is listed twice"
}

test "only the first line may give the times" {
  expect refusal("{each("times: a", "shop/pay 1")}\n\n{each("times:", "times: 1", "times: a b")}")
    == "3: only the forecast's first line may give the times"
}

test "each line has exactly one number for each time" {
  wanted = "expected a service's path and"
  expect refusal("#\ntimes: a b\nshop/pay 1") == "3: {wanted} 2 numbers, but found 1"
  expect refusal("times: a\nshop/pay 1 2") == "2: {wanted} 1 number, but found 2"
  expect refusal("times: a b\nshop/pay 1 x")
    == `2: expected a whole number from 0 to 9223372036854775807, but found "x"`
  expect refusal("times: a b\nshop/pay 1 2")
    == "0: shop/search/query has no forecast; write 0 if it gets no traffic"
}

test "the total has to fit at each time, and not over all of them" {
  most = Int.max_value()
  expect refusal("times: a b\nshop/pay {most} 0\nshop/search/query 0 {most}") == "accepted"
  expect refusal("times: a b\nshop/pay {most} 1\nshop/search/query 0 {most}")
    == "0: at b, the demand on shop adds up to more than 9223372036854775807"
}
