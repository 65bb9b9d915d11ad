seafarer,certificate,valid_from,valid_until
S1,BASIC-TRAINING,2025-01-10,2030-01-09
S1,ABLE-DECK,2024-05-02,
S1,MEDICAL,2025-06-01,2027-05-31
S1,MEDICAL,2027-06-01,2029-05-31
S2,BASIC-TRAINING,2023-09-01,2028-08-31
S2,DECK-OFFICER,2026-02-01,2031-01-31
S2,MEDICAL,2026-11-15,2028-11-14
S2,TANKER,2026-03-01,2031-02-28
S3,BASIC-TRAINING,2024-04-01,2029-03-31
S3,ABLE-DECK,2022-08-19,
S3,MEDICAL,2025-06-01,2027-05-31
S3,MEDICAL,2027-06-04,2029-06-03
S4,BASIC-TRAINING,2023-01-01,2027-12-31
S4,BASIC-TRAINING,2026-10-01,2031-09-30
S4,MEDICAL,2026-12-01,2028-11-30
