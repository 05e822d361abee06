import ./samples { history, hour }

test "histories are complete until now, unless the batch gives an earlier time" {
  expect Batch { shoppers: [] }.complete_until(hour(5)) == hour(5)
  expect Batch { shoppers: [], as_of: hour(4) }.complete_until(each(hour(4), hour(5))) == hour(4)
  expect Batch { shoppers: [], as_of: hour(6) }.complete_until(hour(5)) fails error.Error {
    status: 400,
    ..,
  }
}

test "ids can't repeat" {
  expect History.of(history("view@1 view@2")) is not none
  expect History.of(history("view@1 cart@2 view@1")) is none

  ann = Shopper { id: "ann", opted_out: false, events: [] }
  expect Shoppers.of([ann, Shopper { ..ann, id: "bo" }]) is not none
  expect Shoppers.of([ann, Shopper { ..ann, opted_out: true }]) is none
}

expect json.try_decode<Shopper>(`{"id":"ann","events":[]}`) is none
