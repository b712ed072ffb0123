# A new barley, from the breeder's first 20 kg to Certified seed.

class Breeder     rest-years 3  inspections 2  germination 70%  test-months 24
class Foundation  rest-years 3  inspections 2  germination 80%  test-months 12
class Registered  rest-years 2  inspections 1  germination 85%  test-months 9
class Certified   rest-years 1  inspections 1  germination 85%  test-months 9

2024-03-01 field North clear-since 2019-09-01
2024-03-01 field Creek clear-since 2020-09-01
2024-03-01 field Hill clear-since 2020-09-01
2024-03-01 receive B1 20kg as Breeder
2024-03-05 test B1 97%

2024-04-10 plant F1 in North from B1 12.5kg
2024-06-20 inspect F1 pass
2024-07-15 inspect F1 pass
2024-08-20 harvest F1 410kg
2024-08-25 other-crop Creek
2024-09-10 test F1 95%

2025-04-08 plant R1 in North from F1 100kg
2025-04-09 plant R2 in Hill from F1 80kg
2025-07-10 inspect R1 pass
2025-07-10 inspect R2 pass
2025-08-18 harvest R1 3200kg
2025-08-19 harvest R2 2450.25kg
2025-09-01 split R2 into R2a 450.25kg
2025-11-03 inspect R2 as Certified # off-types in the grow-out

2026-04-12 plant R3 in Creek from F1 60kg
2026-07-08 inspect R3 pass
2026-08-21 harvest R3 1900kg
2026-09-15 test R1 93%
2026-09-15 test R3 81%
2026-10-01 blend M1 from R1 500kg R2 2000kg
2026-10-20 test M1 90%
2026-11-02 sell M1 1000kg
