{"id":"reef","sponsor":"nsf","title":"Coral reefs","investigators":[{"name":"Ada","email":"ada@uni.example"},{"name":"Bo","email":"bo@uni.example"},{"name":"Cy","email":"cy@uni.example"},{"name":"Di","email":"di@uni.example"}],"lead_days":[90],"chase_days":[],"start":"2026-04-01","end":"2027-03-31","period_ends":["2027-03-31"],"roll":"following","reports":[{"id":"interim","kind":"interim","due":{"months":6},"after":"start"},{"id":"final","kind":"final","due":{"days":1},"after":"end"}],"extensions":[{"effective":"2027-03-01","new_end":"2027-09-30"}],"current_end":"2027-09-30","deadlines":[{"report":"interim","kind":"interim","unrolled":"2026-10-01","due":"2026-10-01","submitted":{"marked_by":"ann","marked_at":"2027-01-07T21:28:57.614Z"}},{"report":"final","kind":"final","unrolled":"2027-04-01","due":"2027-04-01","agreed":"2027-04-01"}]}