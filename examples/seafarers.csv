seafarer,name
S1,Ana Reyes
S2,Benigno Santos
S3,Carmela Dizon
S4,Danilo Peña
S5,Efren Bautista
