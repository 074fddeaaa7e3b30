import ./helpers { friday, fridays, histories }

fn bun_forecast(rows: [Text]) -> Forecast {
  Forecast.of(histories(["Quay"], rows)[0], "Bun", friday)
}

fn wanted(forecast: Forecast) -> List<Size> { forecast.days.map(day => day.wanted) }

// Loaves show that the shop was open on the last five Fridays.
fn open_fridays() -> List<Text> { fridays("Quay", "Loaf", ["4,1,"; 5]) }

test "a Friday is forecast from Fridays, at the pace of those that lasted" {
  forecast = bun_forecast(
    fridays("Quay", "Bun", ["50,10,", "50,0,13:00", "70,10,"]) + ["2027-01-07,Quay,Bun,900,1,"]
  )
  expect forecast.basis == :same_weekday and wanted(forecast) == [40, 75, 60]
}

test "if every Friday sold out, the pace comes from other days" {
  expect wanted(
    bun_forecast(fridays("Quay", "Bun", ["50,0,16:00"]) + ["2027-01-07,Quay,Bun,40,10,"])
  ) == [56]
}

test "the usual order is the middle of the last three, or else the latest" {
  expect bun_forecast(fridays("Quay", "Bun", ["10,1,", "10,1,", "30,1,", "90,1,", "20,1,"])).usual
    == 30
  expect bun_forecast(fridays("Quay", "Bun", ["30,1,", "20,1,"])).usual == 20
}

test "a day without a delivery isn't a day without demand" {
  forecast = bun_forecast(open_fridays() + fridays("Quay", "Bun", ["30,2,", "30,1,", "0,0,"]))
  expect forecast.usual == 30 and wanted(forecast) == [28, 29]
}

test "a product that was dropped isn't ordered again" {
  forecast =
    bun_forecast(open_fridays() + ["2026-12-04,Quay,Bun,30,2,", "2026-12-11,Quay,Bun,30,2,"])
  expect forecast == Forecast { shop: "Quay", basis: :not_stocked }
}

test "a Saturday special isn't ordered for Friday" {
  expect bun_forecast(open_fridays() + ["2026-12-19,Quay,Bun,30,2,", "2027-01-02,Quay,Bun,30,2,"])
    == Forecast { shop: "Quay", basis: :not_stocked }
}

test "a product that's new this week goes by the days that it has had" {
  forecast =
    bun_forecast(open_fridays() + ["2027-01-06,Quay,Bun,20,2,", "2027-01-07,Quay,Bun,24,3,"])
  expect forecast.basis == :other_weekdays and forecast.usual == 24 and wanted(forecast) == [18, 21]
}

test "a shop with no records has no outlook" {
  expect bun_forecast([]).basis == :no_records and bun_forecast([]).outlook(5) is none
}

test "waste and shortage are averaged over the days" {
  forecast = bun_forecast(fridays("Quay", "Bun", ["50,30,", "50,20,", "50,10,", "50,4,"]))
  expect forecast.outlook(35) == Outlook { waste: 5.0, shortage: 4.0 }
  expect forecast.outlook(0) == Outlook { shortage: 34.0 }
}
