deck QH AS..7S
choose a 1..all-1 say 3
turnover a
choose b a+1..all say 5
turnover b
reveal firstdown QH
