step,lot,amount_mg,drawn_at
S1,API-7,50000000,2027-01-02T08:10:00Z
S1,STARCH-3,9500000,2027-01-02T08:20:00Z
S2,GRAN-1,59000000,2027-01-03T08:05:00Z
S2,MAG-2,500000,2027-01-03T08:10:00Z
S3,API-7,50000000,2027-01-04T08:10:00Z
S3,STARCH-3,9500000,2027-01-04T08:20:00Z
S4,GRAN-2,29500000,2027-01-05T08:05:00Z
S4,MAG-2,250000,2027-01-05T08:10:00Z
S5,GRAN-2,29500000,2027-01-06T08:05:00Z
S5,MAG-2,250000,2027-01-06T08:10:00Z
