id,from,until
P102,2026-02-22,2026-03-06
P102,2026-02-27,2026-03-13
P106,2026-03-01,2026-03-17
P110,2026-03-31,2026-04-13
P110,2026-04-05,2026-04-20
P112,2026-04-23,2026-05-13
P113,2026-04-13,2026-05-08
P115,2026-05-23,2026-06-06
P115,2026-05-28,2026-06-13
P118,2026-06-14,2026-07-21
P119,2026-07-07,2026-07-25
P119,2026-07-12,2026-08-01
P121,2026-08-02,2026-08-12
P121,2026-08-07,2026-08-19
P125,2026-09-17,2026-10-22
P126,2026-09-24,2026-10-19
P126,2026-09-29,2026-10-26
P128,2026-09-24,2026-10-10
P129,2026-09-30,2026-10-11
P129,2026-10-05,2026-10-18
P132,2026-11-03,2026-12-04
P133,2026-11-05,2026-11-15
P133,2026-11-10,2026-11-22
P135,2026-12-03,2026-12-13
P135,2026-12-08,2026-12-20
P138,2026-12-21,
