import server/scenarios { anonymous }
import ./testing/office { draft_rent, log_in, publish, with_server }

with scenarios

test "the public gets each month's rates, each year's average and any period's growth" {
  with_server(() => {
    chief = log_in("chief")
    draft_rent(chief, 24)
    _ = publish(chief, "2026-12")
    history = anonymous().get("/releases/latest/categories/all")
    expect history.json_at("months.0") == `{"month":"2024-12","index":100.000000}`
    expect history.json_at("months.13")
      == `{"month":"2026-01","index":113.000000,"monthly_change":0.89,"annual_change":11.88}`
    expect history.json_at("years.1")
      == `{"year":2026,"weight":100.0000,"average":118.500000,"average_change":11.27}`

    path = "/releases/1/categories/rent/period"
    period = anonymous().get("{path}?from=2025-10&to=2026-09")
    expect period.json_at("change") == "10.00" and period.json_at("average") == "115.500000"
    expect anonymous().get("{path}?from=2026-01&to=2025-01").status() == 400
    expect anonymous().get("{path}?from=2026-01&to=2027-01").status() == 404
    expect anonymous().get("/releases/1/categories/bread").status() == 404
  })
}
