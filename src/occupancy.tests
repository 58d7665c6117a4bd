import ./samples { small_station }

test "a place is free only beyond the margin on each side, until it's released" {
  station = small_station()
  place = station.find("X") else panic("the station has X")
  holds = [Hold { place, from: 1000, to: 1100 }, Hold { place, from: 1050, to: 1200 }]
  var occupancy = Occupancy(station)
  occupancy.book(holds)
  expect occupancy.is_free(place, 900, 940) and not occupancy.is_free(place, 900, 941)
  expect occupancy.is_free(place, 1260, 1300) and not occupancy.is_free(place, 1259, 1300)
  expect not occupancy.is_free(place, 0, 5000)

  occupancy.release(holds)
  expect occupancy.is_free(place, 0, 5000)
}

test "free spans keep the margin from the holds around them" {
  station = small_station()
  place = station.find("S") else panic("the station has S")
  var occupancy = Occupancy(station)
  occupancy.book([Hold { place, from: 1000, to: 1100 }, Hold { place, from: 1200, to: 1300 }])
  occupancy.book([Hold { place, from: 2000, to: 2100 }])
  expect occupancy.free_spans(place, Span { from: 500, to: 2160 })
    == [Span { from: 500, to: 940 }, Span { from: 1360, to: 1940 }]
}
