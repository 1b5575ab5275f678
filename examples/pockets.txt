# The specificity pocket of trypsin
pocket S1
  inner 189 190
  surrounding 57 99
  gate loop 215 216 217
