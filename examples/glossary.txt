# Entries above the first heading apply in every field.
v = very

[color]
br = brown
dk = dark
gr = gray
lt = light
yl = yellowish

[texture]
c = clay
cl = clay loam
gr = gravelly
sil = silt loam

[notes]
f = fine
m = many
rts = roots
sbk = subangular blocky
# Two meanings in one field, so a card that uses it there is rejected.
c = common
c = coarse
