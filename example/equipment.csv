equipment,needs_calibration,needs_cleaning
BALANCE-1,yes,no
MIXER-1,no,yes
PRESS-1,yes,yes
