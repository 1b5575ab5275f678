start 0
0 WAT7 + 189
20 BEN1 + 57
26 BEN1 + 215
27 BEN1 - 57
30 WAT7 + 99
31 WAT7 - 189
31 BEN1 + 189
35 WAT7 - 99
60 BEN1 - 189
62 BEN1 + 190
95 BEN1 - 190
end 100
