card North field 2
A  | 0-15  | dk br | sil | c rts
Bw | 18-50 | br    | sl  |
C  | 45-90 | lt br | c   |
end
