# Morro do Sabiá, a made-up hillside. Each lane is listed from the bottom to the top.
rack 5

lane Escadaria do Sabiá = Escadão = Rua Um
  left 2, 40
  right 1, 115
  mark bica
  left 14 (bar), 14 (Dona Zica)   # two doors with one number
  right 21 = 7                    # one door with two numbers
  left 8A
  right 3
  ahead s/n (capela)

lane Beco da Paz = Beco do Zé
  left 5
  right 12
  left 9, 9 fundos
  right 30

lane Beco das Mangueiras = Beco do Zé   # there were two Zés
  right 5, 6
  left 77

lane Vila Esperança
  left casa 1, casa 3
  right casa 2

lane Ladeira da Pedreira = Rua Dois
  right 100
  left 63
  right 18, 18B
  mark quadra
  left 250
  right 4

lane Travessa do Mirante
  right 2 same as 18B on Rua Dois   # a corner house
  left 10
  right 11
  mark caixa d'água
  left 1, 52
  right 33

carrier Marta
  up Escadão, left side
    at bica
      out and back Beco da Paz, left side first
        at 30
          out and back Vila Esperança
  other side
    at 115
      out and back Beco das Mangueiras

carrier João
  up Ladeira da Pedreira
    at quadra
      out and back Travessa do Mirante, to caixa d'água
  down Travessa do Mirante, to caixa d'água
