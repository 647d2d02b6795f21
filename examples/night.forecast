# Requests per second through the night. The sale opens at midnight.
times:                             23:00   23:30   00:00   00:30   01:00   01:30   02:00   02:30
shop/checkout/cart                 4_000   9_000  18_000  24_000  17_000  11_000   7_000   4_000
shop/checkout/payment              3_000   8_000  38_000  49_000  36_000  22_000  12_000   6_000
shop/search/query                 20_000  42_000  36_000  40_000  30_000  24_000  18_000  12_000
shop/search/suggest                7_000  16_000  14_000  15_000  11_000   9_000   6_000   4_000
shop/recommendations/home-feed    15_000  28_000  25_000  27_000  20_000  16_000  12_000   8_000
shop/recommendations/also-bought     200     400     900   1_200     800     500     300     200
