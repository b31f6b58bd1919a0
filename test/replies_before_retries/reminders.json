{"reminders":[{"award":"reef","report":"final","due":"2027-04-01","lead_days":90,"to":"ada@uni.example","status":"sent","at":"2027-01-07T21:28:57.625Z"},{"award":"reef","report":"final","due":"2027-04-01","lead_days":90,"to":"bo@uni.example","status":"refused","at":"2027-01-07T21:28:57.626Z"},{"award":"reef","report":"final","due":"2027-04-01","lead_days":90,"to":"cy@uni.example","status":"refused","at":"2027-01-07T21:28:57.627Z"},{"award":"reef","report":"final","due":"2027-04-01","lead_days":90,"to":"di@uni.example","status":"unconfirmed","at":"2027-01-07T21:28:57.626Z"}]}