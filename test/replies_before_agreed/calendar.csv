due,award,title,sponsor,report,kind,unrolled,submitted
2026-10-01,reef,Coral reefs,nsf,interim,interim,2026-10-01,yes
2026-12-01,reef,Coral reefs,nsf,late,interim,2026-12-01,no
2027-04-01,reef,Coral reefs,nsf,final,final,2027-04-01,no
2027-10-04,reef,Coral reefs,nsf,annual.1,annual,2027-10-03,no
