lot,material,kind,amount_mg,received_at,expires_at
API-7,paracetamol,raw,100000000,2026-11-02T09:00:00Z,2028-11-01T00:00:00Z
STARCH-3,maize starch,raw,20000000,2026-01-12T09:00:00Z,2027-01-04T00:00:00Z
MAG-2,magnesium stearate,raw,900000,2026-10-05T09:00:00Z,2027-10-01T00:00:00Z
GRAN-1,granules,intermediate,59000000,,2027-02-01T00:00:00Z
GRAN-2,granules,intermediate,59000000,,2027-02-01T00:00:00Z
TAB-101,500 mg tablets,finished,58000000,,2029-01-01T00:00:00Z
TAB-102,500 mg tablets,finished,29000000,,2029-01-01T00:00:00Z
TAB-103,500 mg tablets,finished,29000000,,2029-01-01T00:00:00Z
