id,permit_type,filed,decided,withdrawn
P101,fence,2026-02-05,2026-02-15,
P102,new building,2026-02-10,,2026-05-11
P103,remodel,2026-02-11,2026-03-05,
P104,remodel,2026-02-14,2026-06-30,
P105,new building,2026-02-15,,
P106,remodel,2026-02-17,2026-05-22,
P107,remodel,2026-02-17,2026-04-29,
P108,remodel,2026-02-26,2026-03-08,
P109,fence,2026-03-01,2026-03-09,
P110,remodel,2026-03-18,,
P111,new building,2026-03-24,,
P112,remodel,2026-03-30,2026-08-20,
P113,new building,2026-04-03,,
P114,fence,2026-04-05,2026-04-10,
P115,remodel,2026-04-23,2026-11-16,
P116,new building,2026-04-28,,
P117,fence,2026-05-09,2026-05-27,
P118,remodel,2026-06-04,2026-08-31,
P119,remodel,2026-06-06,2026-09-24,
P120,fence,2026-07-12,2026-07-17,
P121,remodel,2026-07-20,,
P122,fence,2026-08-06,2026-08-12,
P123,new building,2026-08-17,,
P124,remodel,2026-08-24,2026-10-01,
P125,new building,2026-08-25,,
P126,remodel,2026-08-26,,
P127,remodel,2026-09-08,2026-09-21,
P128,remodel,2026-09-10,,2026-12-09
P129,remodel,2026-09-13,,
P130,fence,2026-09-22,2026-09-26,
P131,remodel,2026-09-27,,
P132,new building,2026-10-14,,
P133,remodel,2026-10-20,,
P134,fence,2026-11-10,2026-11-24,
P135,remodel,2026-11-14,,
P136,remodel,2026-11-21,,
P137,new building,2026-12-04,,
P138,new building,2026-12-09,,
P139,fence,2026-12-19,,
P140,fence,2026-12-24,,
