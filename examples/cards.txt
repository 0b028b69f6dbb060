card North field 1
Ap | 0-20    | dk br 10YR 3/3 | sil   | m v f rts
E  | 20-45   | lt gr          | sil   |
Bt | 35-82.5 | yl br          | gr cl | sbk, "tongues of E"
shared 35-45 E Bt
end
