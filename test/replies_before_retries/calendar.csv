due,award,title,sponsor,report,kind,unrolled,submitted
2026-10-01,reef,Coral reefs,nsf,interim,interim,2026-10-01,yes
2027-04-01,reef,Coral reefs,nsf,final,final,2027-04-01,no
