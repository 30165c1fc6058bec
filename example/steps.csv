step,lot,operation,started_at,ended_at,performed_by,verified_by,verified_at
S1,GRAN-1,granulate,2027-01-02T08:00:00Z,2027-01-02T12:00:00Z,ann,bo,2027-01-02T12:10:00Z
S2,TAB-101,compress,2027-01-03T08:00:00Z,2027-01-03T14:00:00Z,bo,cy,2027-01-03T14:10:00Z
S3,GRAN-2,granulate,2027-01-04T08:00:00Z,2027-01-04T12:00:00Z,ann,bo,2027-01-04T12:10:00Z
S4,TAB-102,compress,2027-01-05T08:00:00Z,2027-01-05T11:00:00Z,bo,,
S5,TAB-103,compress,2027-01-06T08:00:00Z,2027-01-06T11:00:00Z,cy,bo,2027-01-06T11:10:00Z
