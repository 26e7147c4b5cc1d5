// Most fields have defaults, so one that was read by a new name would be lost with no warning.
test "a bookmark is read and written with the names that it has always had on disk" {
  text = `{"sizer":{"clean_run":4000,"doubted":6000},"listing":{"after":"b","is_finished":false},`
    + `"listing_debt":700,"changed":["a"],"restarts":[["a",2]],"outgrown":[["b",1]],`
    + `"is_listing_open":true,"generations":3,"listed":[]}`
  last = json.decode_saved<Bookmark>(text)
  expect last.stats_due == ["a"] and json.encode(last) == text
}
