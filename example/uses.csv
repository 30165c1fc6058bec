step,equipment
S1,BALANCE-1
S1,MIXER-1
S2,PRESS-1
S3,BALANCE-1
S3,MIXER-1
S4,PRESS-1
S5,PRESS-1
