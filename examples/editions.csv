series,edition,base,2024-01,2024-02,2024-03,2024-04,2024-05,2024-06,2024-07,2024-08,2024-09
output,2024-02-15,2015,1120,,,,,,,,
output,2024-03-15,2015,1124,1126,,,,,,,
output,2024-05-15,2015,1123,1131,1133,1130,,,,,
output,2024-06-14,2015,1123,1131,1135,1136,1138,,,,
output,2024-07-15,2020,1021,1028,1032,1033,1035,1034,,,
output,2024-08-15,2020,1021,1028,1032,1033,1036,1039,1040,,
output,2024-09-13,2020,1021,1028,1032,1033,1036,1038,1043,1041,
output,2024-10-15,2020,1021,1028,1032,1033,1036,1038,1045,1045,1047
jobs,2024-03-08,,150,-20,,,,,,,
jobs,2024-04-05,,140,5,60,,,,,,
