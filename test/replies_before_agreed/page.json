{"id":"reef","sponsor":"nsf","title":"Coral reefs","investigators":[{"name":"Ada","email":"ada@uni.example"}],"lead_days":[90],"chase_days":[1],"start":"2026-04-01","end":"2027-03-31","period_ends":["2027-03-31"],"roll":"following","reports":[{"id":"interim","kind":"interim","due":{"months":6},"after":"start"},{"id":"annual","kind":"annual","due":{"days":183},"after":"each_period"},{"id":"late","kind":"interim","due":{"months":8},"after":"start"},{"id":"final","kind":"final","due":{"days":1},"after":"end"}],"extensions":[{"effective":"2027-04-02","new_end":"2027-04-03"}],"current_end":"2027-04-03","deadlines":[{"report":"interim","kind":"interim","unrolled":"2026-10-01","due":"2026-10-01","submitted":{"marked_by":"ann","marked_at":"2027-01-07T17:35:57.364Z"}},{"report":"late","kind":"interim","unrolled":"2026-12-01","due":"2026-12-01"},{"report":"final","kind":"final","unrolled":"2027-04-01","due":"2027-04-01"},{"report":"annual.1","kind":"annual","unrolled":"2027-10-03","due":"2027-10-04"}]}