product, stride 1, 16 banks: Report { cycles: 143917073, instructions: 14721024, chained: 6295551, bank_delay: 7340032 }, memory 11014067488838, scalars 6816855
product, stride 1, 17 banks: Report { cycles: 143495013, instructions: 14721024, chained: 6295551, bank_delay: 6917972 }, memory 11014067488838, scalars 6816855
product, stride 1, no chaining: Report { cycles: 318771217, instructions: 14721024, chained: 0, bank_delay: 3670016 }, memory 11014067488838, scalars 6816855
product, stride 512, 16 banks: Report { cycles: 1076101137, instructions: 14721024, chained: 6295551, bank_delay: 939524096 }, memory -16665226373637, scalars 6718743
product, stride 512, 17 banks: Report { cycles: 146826948, instructions: 14721024, chained: 6295551, bank_delay: 10249907 }, memory -16665226373637, scalars 6718743
product, stride 512, no chaining: Report { cycles: 1254625297, instructions: 14721024, chained: 0, bank_delay: 939524096 }, memory -16665226373637, scalars 6718743
product, stride 513, 16 banks: Report { cycles: 151257105, instructions: 14721024, chained: 6295551, bank_delay: 14680064 }, memory -14337942846253, scalars 6720087
product, stride 513, 17 banks: Report { cycles: 143507742, instructions: 14721024, chained: 6295551, bank_delay: 6930701 }, memory -14337942846253, scalars 6720087
product, stride 513, no chaining: Report { cycles: 329781265, instructions: 14721024, chained: 0, bank_delay: 14680064 }, memory -14337942846253, scalars 6720087
masked update, stride 1: Report { cycles: 235943900, instructions: 18751600, chained: 7813000, bank_delay: 0 }, memory -8931015892293372751, scalars 6290084622824673573
masked update, stride 3: Report { cycles: 235943900, instructions: 18751600, chained: 7813000, bank_delay: 0 }, memory -8820980583451167618, scalars 6296803970225612956
masked update, stride 16: Report { cycles: 1600008200, instructions: 18751600, chained: 7813000, bank_delay: 1400000700 }, memory -46412739675576754, scalars 6289911610562446863
elimination by rows: Report { cycles: 130587364, instructions: 8835429, chained: 2131152, bank_delay: 1633841 }, memory -5373197327751736, scalars 45631968
elimination by columns: Report { cycles: 253845872, instructions: 8835429, chained: 2131152, bank_delay: 124910901 }, memory -328164407456120, scalars -5907101
traced product: Report { cycles: 18022417, instructions: 1845248, chained: 787455, bank_delay: 917504 }, timings -3127427166305003200
                    start    end  banks  a column is 39 cycles
vmove v1, 0             0     63         ##
rem s2, s0, 256         1      1         #
sub s1, s0, s2          2      2         #
add s5, s1, 256         3      3         #
mul s2, s2, 1           4      4         #
add s2, s2, 131072      5      5         #
load s3, s1             6      6         #
vload v0, s2, 1        14     77     +7  ##-
