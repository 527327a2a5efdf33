expect along(359_000, 1_500) == 500
expect along(500, -1_500) == 359_000
expect offset(350_000, 10_000) == 20_000
expect offset(10_000, 350_000) == -20_000
expect opposite(200_000) == 20_000
expect block_at(29_999) == 0 and block_at(30_000) == 1 and block_at(359_999) == 11
