const shoppers = List.filled_by(10_000, index => "shopper-{index}")

// These were worked out with another implementation of SHA-256.
expect bucket(retailer_group, "ann") == 64 and bucket("boots", "ann") == 53

test "a group has about its share of shoppers" {
  expect not shoppers.any(shopper => is_member("boots", 0, shopper))
  expect 900 <= shoppers.count(shopper => is_member("boots", 10, shopper)) <= 1100
  expect shoppers.all(shopper => is_member("boots", 100, shopper))
}

test "a group keeps its members as it grows, and is independent of the others" {
  members = shoppers.filter(shopper => is_member("boots", 10, shopper))
  expect members.all(shopper => is_member("boots", 11, shopper))
  expect 70 <= members.count(shopper => is_member("sale", 10, shopper)) <= 130
}
