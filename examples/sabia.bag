Tv. do Mirante, 52
Escadão 7
Beco do Zé 5
VILA ESPERANCA, CASA 02
Rua Dois, nº 18-b
Escadaria do Sabiá 14
Beco do Zé 77
R. Um 14 - Dona Zica
Beco da Pas 9
Escadão, 2
