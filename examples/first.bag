Escadão 14 - bar
Bc. da Paz, nº 5
Escadão 14
Esc. do Sabia, 2
