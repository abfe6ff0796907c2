rack 3

lane Escadaria do Sabiá = Escadão
  left 2, 40
  mark bica
  left 14 (bar), 14 (Dona Zica)

lane Beco da Paz
  left 5
  right 12

carrier Marta
  up Escadão
    at bica
      out and back Beco da Paz
