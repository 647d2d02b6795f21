# Requests per second in the first minute of the sale.
shop/checkout/cart                 18_000
shop/checkout/payment              38_000
shop/search/query                  36_000
shop/search/suggest                14_000
shop/recommendations/home-feed     25_000
shop/recommendations/also-bought      900
