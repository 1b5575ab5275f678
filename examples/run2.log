start 80
80 BEN1 + 190
80 BEN1 + 215
130 BEN1 - 190
134 BEN1 - 215
150 WAT9 + 216
153 WAT9 + 189
end 200
